/* Writes the file that largest.sh reads to standard output. */
#include <stdio.h>
#include "fprog.h"

static uint8_t buffer[FP_MAX_FILE_SIZE];

int main(void) {
  struct fp_writer w;
  fp_write_begin(&w, buffer, sizeof buffer);

  /* Exactly a million steps, each the longest possible ramp. */
  fp_write_program(&w, 1, "MILLION");
  fp_write_heat(&w, 65535, 1);
  fp_write_heat(&w, 0, FP_INHERIT);
  fp_write_repeat(&w, 1, 49);
  fp_write_repeat(&w, 1, 99);
  fp_write_repeat(&w, 1, 99);

  fp_write_program(&w, 2, "ONE MORE");
  fp_write_gas(&w, FP_AIR);
  fp_write_link(&w, 1);

  /* 256 to the power of 254 steps. */
  fp_write_program(&w, 3, "NESTED");
  fp_write_gas(&w, FP_AIR);
  for (int i = 0; i < 254; i++) fp_write_repeat(&w, 1, 255);

  /* The rest are full, and each links to the next. */
  for (int number = 4; number <= 255; number++) {
    fp_write_program(&w, number, "CHAIN");
    for (int i = 0; i < 254; i++) fp_write_heat(&w, 20 + i, 1);
    if (number < 255) fp_write_link(&w, number + 1);
  }

  size_t size;
  if (fp_write_finish(&w, &size) != FP_OK) return 1;
  return fwrite(buffer, 1, size, stdout) != size || fflush(stdout) != 0;
}
