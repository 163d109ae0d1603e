/* The expander. It runs a program as the controller does, with a counter for each repeat. */
#include <string.h>
#include "fprog.h"

static uint16_t get16(const uint8_t *p) { return (uint16_t)(p[0] | p[1] << 8); }

/* Returns the size of a segment that starts with this byte, or 0 if none does. */
static size_t segment_size(uint8_t head) {
  int detail = head & 15;
  switch (head >> 4) {
    case FP_HEAT: return detail == 0 ? 3 : detail == 1 ? 5 : 0;
    case FP_HOLD: return detail == 0 ? 1 : detail == 1 ? 3 : 0;
    case FP_GAS: return detail < FP_GAS_COUNT;
    case FP_WAIT: return detail < FP_EVENT_COUNT;
    case FP_REPEAT: return detail == 0 ? 3 : 0;
    case FP_LINK: return detail == 0 ? 2 : 0;
    default: return 0;
  }
}

static int has_valid_values(const uint8_t *segment, int number) {
  switch (segment[0] >> 4) {
    case FP_HEAT: return !(segment[0] & 1) || get16(segment + 3) != 0;
    case FP_REPEAT: return segment[1] >= 1 && segment[1] < number;
    case FP_LINK: return segment[1] >= 1;
    default: return 1;
  }
}

/* Checks the whole file, and points each program's entry in `directory` at its segment count. */
static int read_directory(const uint8_t *file, size_t size, const uint8_t **directory) {
  if (size < FP_HEADER_SIZE + 2 || memcmp(file, FP_MAGIC, 4) != 0 || file[4] != FP_VERSION) return 0;
  const uint8_t *p = file + FP_HEADER_SIZE, *end = file + size - 2;
  if (get16(end) != fp_crc(file, size - 2)) return 0;

  for (int left = file[5]; left > 0; left--) {
    if (end - p < 2 + FP_NAME_SIZE || p[0] == 0 || directory[p[0]]) return 0;
    for (int i = 1; i <= FP_NAME_SIZE; i++)
      if (p[i] < ' ' || p[i] > '~') return 0;
    directory[p[0]] = p + 1 + FP_NAME_SIZE;
    int count = p[1 + FP_NAME_SIZE];
    p += 2 + FP_NAME_SIZE;

    for (int number = 1; number <= count; number++) {
      size_t length = p < end ? segment_size(*p) : 0;
      if (length == 0 || length > (size_t)(end - p) || !has_valid_values(p, number)) return 0;
      p += length;
    }
  }
  return p == end;
}

struct controller {
  long rate, minutes; /* FP_INHERIT until they're set */
  uint16_t temperature;
  uint8_t gas;
  struct fp_step *steps;
  size_t capacity, count;
};

static enum fp_status run_step(struct controller *c, uint8_t program, int number, const uint8_t *p) {
  int kind = p[0] >> 4, detail = p[0] & 15;
  long value = 0;
  if (kind == FP_HEAT) {
    c->temperature = get16(p + 1);
    if (detail) c->rate = get16(p + 3);
    value = c->rate;
  } else if (kind == FP_HOLD) {
    if (detail) c->minutes = get16(p + 1);
    value = c->minutes;
  } else if (kind == FP_GAS) {
    c->gas = (uint8_t)detail;
  } else {
    value = detail;
  }

  if (value == FP_INHERIT) return FP_E_UNSET;
  if (c->count == c->capacity) return FP_E_FULL;
  c->steps[c->count++] = (struct fp_step){
    program, (uint8_t)number, (uint8_t)kind, c->gas, c->temperature, (uint16_t)value};
  return FP_OK;
}

/* Runs one program, and then sets `program` to the one that it links to, or to 0. */
static enum fp_status run_program(struct controller *c, uint8_t *program, const uint8_t *entry) {
  const uint8_t *segments[FP_MAX_COUNT + 1], *p = entry + 1;
  uint8_t passes[FP_MAX_COUNT + 1] = {0};
  for (int number = 1; number <= *entry; number++, p += segment_size(*p)) segments[number] = p;

  for (int number = 1; number <= *entry; number++) {
    p = segments[number];
    if (p[0] >> 4 == FP_LINK) {
      *program = p[1];
      return FP_OK;
    } else if (p[0] >> 4 != FP_REPEAT) {
      enum fp_status status = run_step(c, *program, number, p);
      if (status != FP_OK) return status;
    } else if (p[2] == FP_FOREVER) {
      return FP_E_ENDLESS;
    } else if (passes[number] < p[2]) {
      passes[number]++;
      number = p[1] - 1;
    } else {
      passes[number] = 0; /* An outer repeat may come through here again. */
    }
  }
  *program = 0;
  return FP_OK;
}

enum fp_status fp_expand(const uint8_t *file, size_t size, uint8_t program, struct fp_step *steps,
                         size_t capacity, size_t *count) {
  const uint8_t *directory[FP_MAX_COUNT + 1] = {0};
  uint8_t has_run[FP_MAX_COUNT + 1] = {0};
  struct controller c = {FP_INHERIT, FP_INHERIT, FP_ROOM_TEMPERATURE, FP_AIR, steps, capacity, 0};
  *count = 0;
  if (!read_directory(file, size, directory)) return FP_E_DAMAGED;

  do {
    if (!directory[program]) return FP_E_NO_PROGRAM;
    if (has_run[program]) return FP_E_ENDLESS;
    has_run[program] = 1;
    enum fp_status status = run_program(&c, &program, directory[program]);
    if (status != FP_OK) return status;
  } while (program != 0);

  *count = c.count;
  return FP_OK;
}
