# For other scripts to source. Moves to a new project that has added the package.
package=$PWD
project=$(mktemp -d)
trap 'rm -rf "$project"' EXIT
cd "$project"
cp "$package/package.stet" .
mkdir src
stet add "$package" local/tableau
