# For other scripts to source. Moves to a new project that has added the package. `package` is the
# package's folder, and `scratch` is a folder that's removed when the script ends.
package=$PWD
scratch=$(mktemp -d)
trap 'rm -rf "$scratch"' EXIT

# Adds the package that's in the given folder, as README.md says to, in place of any earlier one.
add_package() {
  rm -rf deps
  cp "$package/package.stet" .
  stet add "$1" local/tableau
}

mkdir -p "$scratch/importer/src"
cd "$scratch/importer"
add_package "$package"
