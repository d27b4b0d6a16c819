# For the scripts that use the package as its users do. Source this from the package's folder.

package=$PWD

# Makes a project that has added the package, and goes into it. It's removed when the script ends.
enter_user_project() {
  work=$(mktemp -d)
  trap 'rm -rf "$work"' EXIT

  cd "$work"
  stet new user tool empty > /dev/null
  cd user
  stet add "$package" local/splicelist > /dev/null
  rm -f src/*.tests
}

# Makes the example under this heading of README.md the project's program.
use_example() {
  awk -v heading="$1" '
    inside && /^```/ { exit }
    inside { print; next }
    /^#/ { sub(/^#+ /, ""); is_wanted = ($0 == heading) }
    is_wanted && $0 == "```stet" { inside = 1 }
  ' "$package/README.md" > src/main.stet

  test -s src/main.stet || { echo "README.md has no example under \"$1\""; exit 1; }
}

# Builds out/main, and keeps the report in release.txt.
release() {
  stet release > release.txt 2>&1 || { cat release.txt; exit 1; }
}
