# Builds the library into $out, and defines `compile`. The scripts in test/ source this, each with a
# folder of its own, since they run side by side.
stet build saltdeck.stet --lib c -o "$out/c"
(cd "$out/c" && cc -O2 -c saltdeck_rt.c saltdeck_try.c && ar rs libsaltdeck.a saltdeck_rt.o saltdeck_try.o)

compile() {
  c++ -std=c++20 -O2 -Wall -Wextra -Werror -I"$out/c" "hosts/cpp/$1.cpp" "$out/c/libsaltdeck.a" \
    -pthread -o "$out/$1"
}
