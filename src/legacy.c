// The farm's old reader and writer, for the format in FORMAT.md. This is the C side of legacy.stet.
#include <stdlib.h>
#include <string.h>
#include "stet.h"

#define MAGIC "STRP"
enum { MAGIC_BYTES = 4, CORNER_BYTES = 20, MAX_CORNERS = 65536 };

typedef struct {
  Bytes file;
  size_t at;
  Damaged damage;  // Says why, once a function has returned false.
} Reader;

static uint16_t load16(const uint8_t *bytes) { return bytes[0] | bytes[1] << 8; }
static uint32_t load32(const uint8_t *bytes) { return load16(bytes) | (uint32_t)load16(bytes + 2) << 16; }

static Corner load_corner(const uint8_t *bytes) {
  return (Corner){load32(bytes), load32(bytes + 4), load32(bytes + 8), load32(bytes + 12), load32(bytes + 16)};
}

static bool refuse(Reader *reader, const uint8_t *place, Problem problem) {
  reader->damage = (Damaged){.offset = place - reader->file.data, .problem = problem};
  return false;
}

// Points `bytes` at the next `size` bytes, and moves past them.
static bool take(Reader *reader, size_t size, const uint8_t **bytes) {
  *bytes = reader->file.data + reader->at;
  if (size > reader->file.size - reader->at) return refuse(reader, *bytes, Problem_truncated);
  reader->at += size;
  return true;
}

static bool read_strip(Reader *reader, const uint8_t *corners, size_t corner_count, TriangleList *triangles) {
  const uint8_t *header, *numbers;
  if (!take(reader, 4, &header)) return false;
  uint16_t material = load16(header);
  size_t length = load16(header + 2);
  if (length < 3) return refuse(reader, header + 2, Problem_short_strip);
  if (!take(reader, 2 * length, &numbers)) return false;

  for (size_t i = 0; i < length; i++) {
    size_t c = load16(numbers + 2 * i);
    if (c >= corner_count) return refuse(reader, numbers + 2 * i, Problem_unknown_corner);
    if (i < 2) continue;

    size_t older = load16(numbers + 2 * (i - 2)), newer = load16(numbers + 2 * (i - 1));
    size_t a = i % 2 == 0 ? older : newer, b = i % 2 == 0 ? newer : older;
    if (a == b || b == c || a == c) continue;
    Triangle triangle = {
        .a = load_corner(corners + CORNER_BYTES * a),
        .b = load_corner(corners + CORNER_BYTES * b),
        .c = load_corner(corners + CORNER_BYTES * c),
        .material = material,
    };
    stet_push(triangles, triangle);
  }
  return true;
}

static bool read_chunk(Reader *reader, TriangleList *triangles) {
  const uint8_t *header, *corners;
  if (!take(reader, 8, &header)) return false;
  size_t corner_count = load32(header), strip_count = load32(header + 4);
  if (corner_count > MAX_CORNERS) return refuse(reader, header, Problem_too_many_corners);
  if (!take(reader, CORNER_BYTES * corner_count, &corners)) return false;

  for (size_t i = 0; i < strip_count; i++) {
    if (!read_strip(reader, corners, corner_count, triangles)) return false;
  }
  return true;
}

static bool read_file(Reader *reader, TriangleList *triangles) {
  Bytes file = reader->file;
  if (file.size < MAGIC_BYTES || memcmp(file.data, MAGIC, MAGIC_BYTES) != 0) {
    return refuse(reader, file.data, Problem_not_a_model);
  }

  reader->at = MAGIC_BYTES;
  const uint8_t *chunk_count;
  if (!take(reader, 4, &chunk_count)) return false;
  for (uint32_t left = load32(chunk_count); left > 0; left--) {
    if (!read_chunk(reader, triangles)) return false;
  }
  return reader->at == file.size || refuse(reader, file.data + reader->at, Problem_extra_bytes);
}

static StetOutcome legacy_read(Bytes file, StetOutcome ok(TriangleList result)) {
  Reader reader = {.file = file};
  TriangleList triangles = {0};
  return read_file(&reader, &triangles) ? ok(triangles) : fail_with_Damaged(reader.damage);
}

// The chunk that the writer is filling. Its buffers have room for the largest one, apart from
// `strips`, which grows.
typedef struct {
  Corner *corners;
  size_t corner_count;
  uint32_t *slots;  // A hash table of corner numbers plus one. 0 is an empty slot.
  size_t slot_count;
  Bytes strips;
  size_t strip_count;
} Chunk;

static void put16(Bytes *out, uint16_t value) {
  uint8_t bytes[] = {value & 0xff, value >> 8};
  stet_append(out, bytes, 2);
}

static void put32(Bytes *out, uint32_t value) {
  put16(out, value & 0xffff);
  put16(out, value >> 16);
}

static bool is_same(Corner a, Corner b) { return a.x == b.x && a.y == b.y && a.z == b.z && a.u == b.u && a.v == b.v; }

// Returns the corner's slot, or the empty one where it belongs.
static uint32_t *find_slot(const Chunk *chunk, Corner corner) {
  uint32_t fields[] = {corner.x, corner.y, corner.z, corner.u, corner.v};
  uint64_t hash = 0;
  for (int i = 0; i < 5; i++) hash = (hash ^ hash >> 32 ^ fields[i]) * 0x9e3779b97f4a7c15u;

  size_t at = (hash >> 32) % chunk->slot_count;
  while (chunk->slots[at] && !is_same(chunk->corners[chunk->slots[at] - 1], corner)) at = (at + 1) % chunk->slot_count;
  return &chunk->slots[at];
}

static size_t count_new_corners(const Chunk *chunk, Triangle t) {
  return !*find_slot(chunk, t.a) + (!*find_slot(chunk, t.b) && !is_same(t.b, t.a)) +
         (!*find_slot(chunk, t.c) && !is_same(t.c, t.a) && !is_same(t.c, t.b));
}

static uint16_t number_corner(Chunk *chunk, Corner corner) {
  uint32_t *slot = find_slot(chunk, corner);
  if (!*slot) {
    chunk->corners[chunk->corner_count++] = corner;
    *slot = chunk->corner_count;
  }
  return *slot - 1;
}

static void add_triangle(Chunk *chunk, Triangle t) {
  put16(&chunk->strips, t.material);
  put16(&chunk->strips, 3);
  put16(&chunk->strips, number_corner(chunk, t.a));
  put16(&chunk->strips, number_corner(chunk, t.b));
  put16(&chunk->strips, number_corner(chunk, t.c));
  chunk->strip_count++;
}

// Writes the chunk, and leaves it empty.
static void put_chunk(Bytes *out, Chunk *chunk) {
  if (chunk->strip_count > UINT32_MAX) abort();
  put32(out, chunk->corner_count);
  put32(out, chunk->strip_count);
  for (size_t i = 0; i < chunk->corner_count; i++) {
    Corner corner = chunk->corners[i];
    uint32_t fields[] = {corner.x, corner.y, corner.z, corner.u, corner.v};
    for (int k = 0; k < 5; k++) put32(out, fields[k]);
  }
  stet_append(out, chunk->strips.data, chunk->strips.size);

  memset(chunk->slots, 0, chunk->slot_count * sizeof *chunk->slots);
  chunk->corner_count = chunk->strip_count = 0;
  chunk->strips = (Bytes){0};
}

static Bytes legacy_write(TriangleList triangles, int64_t limit) {
  Chunk chunk = {
      .corners = stet_allocate(limit * sizeof(Corner)),
      .slots = stet_allocate(2 * limit * sizeof(uint32_t)),
      .slot_count = 2 * limit,
  };
  Bytes chunks = {0};
  size_t chunk_count = 0;
  for (size_t i = 0; i < triangles.size; i++) {
    add_triangle(&chunk, triangles.data[i]);
    bool is_last = i + 1 == triangles.size;
    if (is_last || chunk.corner_count + count_new_corners(&chunk, triangles.data[i + 1]) > (size_t)limit) {
      put_chunk(&chunks, &chunk);
      chunk_count++;
    }
  }

  if (chunk_count > UINT32_MAX) abort();
  Bytes file = {0};
  stet_append(&file, (const uint8_t *)MAGIC, MAGIC_BYTES);
  put32(&file, chunk_count);
  if (chunk_count > 0) stet_append(&file, chunks.data, chunks.size);
  return file;
}
