# strips
Writes film models as triangle strips, in the format that [FORMAT.md](FORMAT.md) describes.
