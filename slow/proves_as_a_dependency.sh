#!/bin/sh
# A user's project proves the package's guards again, so a proof that only just passes here could
# fail there. Run this from the project's top. With an empty cache, it takes just over a minute.
exec sh test/as_a_dependency.sh --prove
