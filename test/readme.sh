#!/bin/sh
# Runs README.md's example, and checks that it prints what README.md says.
set -e

block() { sed -n "/^\`\`\`$1\$/,/^\`\`\`\$/p" README.md | sed '/^```/d'; }

# Inside its own folder, the package goes by its plain name.
mkdir -p tmp
block stet | sed 's|^import control/autotune|import autotune|' > tmp/readme.stet
stet run tmp/readme.stet > tmp/readme.txt
block text | diff - tmp/readme.txt
