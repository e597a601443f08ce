// The farm's old reader and writer, for the format in FORMAT.md. This is the C side of legacy.stet.
#include <stdlib.h>
#include <string.h>
#include "stet.h"

#define MAGIC "STRP"
enum { MAGIC_BYTES = 4, CORNER_BYTES = 20, MAX_CORNERS = 65536 };

typedef struct {
  Bytes file;
  size_t at;
  Damaged damage;  // Says why, once a function has returned false.
} Reader;

static uint16_t load16(const uint8_t *bytes) { return bytes[0] | bytes[1] << 8; }
static uint32_t load32(const uint8_t *bytes) { return load16(bytes) | (uint32_t)load16(bytes + 2) << 16; }

static Corner load_corner(const uint8_t *bytes) {
  return (Corner){load32(bytes), load32(bytes + 4), load32(bytes + 8), load32(bytes + 12), load32(bytes + 16)};
}

static bool refuse(Reader *reader, const uint8_t *place, Problem problem) {
  reader->damage = (Damaged){.offset = place - reader->file.data, .problem = problem};
  return false;
}

// Points `bytes` at the next `size` bytes, and moves past them.
static bool take(Reader *reader, size_t size, const uint8_t **bytes) {
  *bytes = reader->file.data + reader->at;
  if (size > reader->file.size - reader->at) return refuse(reader, *bytes, Problem_truncated);
  reader->at += size;
  return true;
}

static bool read_strip(Reader *reader, const uint8_t *corners, size_t corner_count, TriangleList *triangles) {
  const uint8_t *header, *numbers;
  if (!take(reader, 4, &header)) return false;
  uint16_t material = load16(header);
  size_t length = load16(header + 2);
  if (length < 3) return refuse(reader, header + 2, Problem_short_strip);
  if (!take(reader, 2 * length, &numbers)) return false;

  for (size_t i = 0; i < length; i++) {
    size_t c = load16(numbers + 2 * i);
    if (c >= corner_count) return refuse(reader, numbers + 2 * i, Problem_unknown_corner);
    if (i < 2) continue;

    size_t older = load16(numbers + 2 * (i - 2)), newer = load16(numbers + 2 * (i - 1));
    size_t a = i % 2 == 0 ? older : newer, b = i % 2 == 0 ? newer : older;
    if (a == b || b == c || a == c) continue;
    Triangle triangle = {
        .a = load_corner(corners + CORNER_BYTES * a),
        .b = load_corner(corners + CORNER_BYTES * b),
        .c = load_corner(corners + CORNER_BYTES * c),
        .material = material,
    };
    stet_push(triangles, triangle);
  }
  return true;
}

static bool read_chunk(Reader *reader, TriangleList *triangles) {
  const uint8_t *header, *corners;
  if (!take(reader, 8, &header)) return false;
  size_t corner_count = load32(header), strip_count = load32(header + 4);
  if (corner_count > MAX_CORNERS) return refuse(reader, header, Problem_too_many_corners);
  if (!take(reader, CORNER_BYTES * corner_count, &corners)) return false;

  for (size_t i = 0; i < strip_count; i++) {
    if (!read_strip(reader, corners, corner_count, triangles)) return false;
  }
  return true;
}

static bool read_file(Reader *reader, TriangleList *triangles) {
  Bytes file = reader->file;
  if (file.size < MAGIC_BYTES || memcmp(file.data, MAGIC, MAGIC_BYTES) != 0) {
    return refuse(reader, file.data, Problem_not_a_model);
  }

  reader->at = MAGIC_BYTES;
  const uint8_t *chunk_count;
  if (!take(reader, 4, &chunk_count)) return false;
  for (uint32_t left = load32(chunk_count); left > 0; left--) {
    if (!read_chunk(reader, triangles)) return false;
  }
  return reader->at == file.size || refuse(reader, file.data + reader->at, Problem_extra_bytes);
}

static StetOutcome legacy_read(Bytes file, StetOutcome ok(TriangleList result)) {
  Reader reader = {.file = file};
  TriangleList triangles = {0};
  return read_file(&reader, &triangles) ? ok(triangles) : fail_with_Damaged(reader.damage);
}
