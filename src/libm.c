// The C side of libm.stet. -fno-builtin makes these real calls to the library, where the compiler
// would otherwise use its own sqrt.
// cc: -fno-builtin -lm
#include <math.h>
#include "stet.h"

static F64List libm_atan2(F64Slice ys, F64Slice xs) {
  F64List angles = {0};
  for (size_t i = 0; i < xs.size; i++) stet_push(&angles, atan2(ys.data[i], xs.data[i]));
  return angles;
}

static F64List libm_hypot(F64Slice xs, F64Slice ys) {
  F64List lengths = {0};
  for (size_t i = 0; i < xs.size; i++) stet_push(&lengths, hypot(xs.data[i], ys.data[i]));
  return lengths;
}

static F64List libm_sqrt(F64Slice xs) {
  F64List roots = {0};
  for (size_t i = 0; i < xs.size; i++) stet_push(&roots, sqrt(xs.data[i]));
  return roots;
}
