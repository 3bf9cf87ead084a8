# personnames

A Stet package that splits bylines into people, and names into their parts. SPEC.md has the brief.
