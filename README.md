# windwatch

Rehearses wind alarms for scaffolding, as SPEC.md describes.
