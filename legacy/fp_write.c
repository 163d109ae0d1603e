/* The segment writer. fprog.h describes the format. */
#include <string.h>
#include "fprog.h"

/* Returns whether the writer can go on, and records an error if `is_valid` is false. */
static int check(struct fp_writer *w, int is_valid) {
  if (w->status == FP_OK && !is_valid) w->status = FP_E_VALUE;
  return w->status == FP_OK;
}

static void put8(struct fp_writer *w, long value) {
  if (!check(w, value >= 0 && value <= 0xff)) return;
  if (w->size == w->capacity) w->status = FP_E_FULL;
  else w->data[w->size++] = (uint8_t)value;
}

static void put16(struct fp_writer *w, long value) {
  if (!check(w, value >= 0 && value <= 0xffff)) return;
  put8(w, value & 0xff);
  put8(w, value >> 8);
}

static void begin_segment(struct fp_writer *w, enum fp_kind kind, int detail) {
  if (!check(w, w->count_at != 0 && w->data[w->count_at] < FP_MAX_COUNT)) return;
  w->data[w->count_at]++;
  put8(w, kind << 4 | detail);
}

void fp_write_begin(struct fp_writer *w, uint8_t *buffer, size_t capacity) {
  memset(w, 0, sizeof *w);
  w->data = buffer;
  w->capacity = capacity;
  for (const char *c = FP_MAGIC; *c; c++) put8(w, *c);
  put8(w, FP_VERSION);
  put8(w, 0);
}

void fp_write_program(struct fp_writer *w, long number, const char *name) {
  size_t length = strlen(name);
  if (!check(w, number >= 1 && number <= FP_MAX_COUNT && !w->is_used[number])) return;
  if (!check(w, length <= FP_NAME_SIZE)) return;
  w->is_used[number] = 1;
  w->data[FP_HEADER_SIZE - 1]++;

  put8(w, number);
  for (size_t i = 0; i < FP_NAME_SIZE; i++) {
    char c = i < length ? name[i] : ' ';
    if (check(w, c >= ' ' && c <= '~')) put8(w, c);
  }
  put8(w, 0);
  if (w->status == FP_OK) w->count_at = w->size - 1;
}

void fp_write_heat(struct fp_writer *w, long target, long rate) {
  if (!check(w, rate != 0)) return;
  begin_segment(w, FP_HEAT, rate != FP_INHERIT);
  put16(w, target);
  if (rate != FP_INHERIT) put16(w, rate);
}

void fp_write_hold(struct fp_writer *w, long minutes) {
  begin_segment(w, FP_HOLD, minutes != FP_INHERIT);
  if (minutes != FP_INHERIT) put16(w, minutes);
}

void fp_write_gas(struct fp_writer *w, enum fp_gas gas) {
  if (check(w, (unsigned)gas < FP_GAS_COUNT)) begin_segment(w, FP_GAS, gas);
}

void fp_write_wait(struct fp_writer *w, enum fp_event event) {
  if (check(w, (unsigned)event < FP_EVENT_COUNT)) begin_segment(w, FP_WAIT, event);
}

void fp_write_repeat(struct fp_writer *w, long first, long times) {
  if (!check(w, w->count_at != 0 && first >= 1 && first <= w->data[w->count_at])) return;
  begin_segment(w, FP_REPEAT, 0);
  put8(w, first);
  put8(w, times);
}

void fp_write_link(struct fp_writer *w, long program) {
  if (!check(w, program >= 1)) return;
  begin_segment(w, FP_LINK, 0);
  put8(w, program);
}

enum fp_status fp_write_finish(struct fp_writer *w, size_t *size) {
  put16(w, fp_crc(w->data, w->size));
  *size = w->status == FP_OK ? w->size : 0;
  return w->status;
}
