#!/bin/sh
# Uses the library as another project would: adds it as a package, and runs README.md's example.
set -e
project=$(dirname "$0")/..
stet new user tool empty
cd user
stet add "$project/src" radio/auction

sed -n '/^```stet$/,/^```$/p' "$project/README.md" | grep -v '^```' \
  | sed 's#^import \./auction#import radio/auction#; s#^import \./#import radio/auction/#' > src/main.stet
sed -n 's#.*Console.print.*  // ##p' src/main.stet > expected
[ -s expected ]
stet run src/main.stet > printed
diff expected printed
