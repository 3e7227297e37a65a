#!/bin/sh
# Makes the same checks of the code that a processor without AVX-512 would run.
exec sh test/real-size.sh --no-avx512
