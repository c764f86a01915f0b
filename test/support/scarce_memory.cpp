// Preload this to make a command run out of memory. These variables say when:
//   GOOD_ALLOCATIONS  After this many uses of `new` there's no memory for another.
//   MOST_BYTES        There's no memory for a `new` of more bytes than this.
#include <cstdlib>
#include <new>

#include "variables.hpp"

void *operator new(std::size_t size) {
  static long allocations_left = allowance("GOOD_ALLOCATIONS");
  static const std::size_t most_bytes = allowance("MOST_BYTES");
  void *memory = allocations_left-- > 0 && size <= most_bytes ? std::malloc(size) : nullptr;
  if (!memory) throw std::bad_alloc();
  return memory;
}
