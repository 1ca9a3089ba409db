#!/bin/sh
# Runs deep.stet as JavaScript, whose stack is far smaller than a native program's.

exec stet run --js test/deep.stet -- 100000
