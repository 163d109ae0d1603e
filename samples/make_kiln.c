/* Writes kiln.fp to standard output, with the older segment writer. */
#include <stdio.h>
#include "fprog.h"

int main(void) {
  uint8_t buffer[512];
  struct fp_writer w;
  fp_write_begin(&w, buffer, sizeof buffer);

  fp_write_program(&w, 1, "PORCELAIN");
  fp_write_heat(&w, 200, 60);
  fp_write_hold(&w, 30);
  fp_write_heat(&w, 620, FP_INHERIT);
  fp_write_heat(&w, 1280, 150);
  fp_write_hold(&w, FP_INHERIT);
  fp_write_link(&w, 9);

  fp_write_program(&w, 2, "QUICK GLAZE");
  fp_write_heat(&w, 1000, 140);
  fp_write_wait(&w, FP_LOAD);
  fp_write_gas(&w, FP_NITROGEN);
  fp_write_heat(&w, 1250, FP_INHERIT);
  fp_write_heat(&w, 1150, 100);
  fp_write_repeat(&w, 4, 1);
  fp_write_link(&w, 9);

  fp_write_program(&w, 3, "KEEP WARM");
  fp_write_heat(&w, 120, 60);
  fp_write_hold(&w, 60);
  fp_write_repeat(&w, 2, FP_FOREVER);

  fp_write_program(&w, 9, "COOL DOWN");
  fp_write_heat(&w, 620, 150);
  fp_write_gas(&w, FP_AIR);
  fp_write_heat(&w, 20, 50);

  size_t size;
  if (fp_write_finish(&w, &size) != FP_OK) return 1;
  return fwrite(buffer, 1, size, stdout) != size || fflush(stdout) != 0;
}
