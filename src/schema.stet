// Content types: which fields a record has, and how each one varies and falls back.
import json { Json }
import ./names { Name, Tag }

pub type Kind = text | integer | boolean | references
pub type VariesBy = nothing | language | country

pub data Field is Json {
  name: Name,
  kind: Kind,
  varies_by: VariesBy = :nothing,
  is_required: Bool = true,
  may_fall_back: Bool = true,
  may_serve_stale: Bool = false,
  group: Name? = none,  // Fields with the same group are served from one locale.
}

const max_fields = 100

pub type Fields = List<Field> where it.size <= max_fields, "can have at most 100 fields"

pub data ContentType is Json { source_locale: Tag, fields: Fields, has_drafts: Bool = false }

pub fn ContentType.field(self, name: Str) -> Field? {
  @fields.first_where(field => field.name == name)
}

// Whether what this type's `field` holds would mean the same under `other`.
pub fn ContentType.stores_like(self, other: ContentType, field: Field) -> Bool {
  other.field(field.name) is some(kept)
    and kept.kind == field.kind
    and kept.varies_by == field.varies_by
    and (field.varies_by is not :language or other.source_locale == @source_locale)
}

// Returns what's wrong with one of this type's fields. An option that would have no effect is
// refused, since whoever set it expects it to protect something.
pub fn ContentType.flaw_in(self, field: Field) -> Literal? {
  if @fields.count(other => other.name == field.name) > 1 { return "another field has that name" }

  if field.varies_by is :language {
    if field.kind is not :text { return "only text can vary by language" }
  } else {
    if field.group is not none {
      return "only a field that varies by language can be in a group"
    }

    if field.may_serve_stale { return "only a field that varies by language can be stale" }
  }

  if field.varies_by is :nothing and not field.may_fall_back {
    return "only a field that varies can be barred from fallback"
  }

  none
}
