// A caller's slip, which test/warnings.sh expects the compiler to warn of.
#include "saltdeck.hpp"

// This also sets the gap and the clearance to 0.
void set_cap(saltdeck_Conditions &conditions) {
  conditions.repairs = {.max_closed_spaces = saltdeck::some(4)};
}
