# lettering
Builds large terminal banners from fonts of multiline letters. SPEC.md has the brief.
