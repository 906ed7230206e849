# Game content across locales

An HTTP service for a studio's translatable and regional game content. SPEC.md is its brief.
