# For other scripts to source, before new_importer.inc leaves the package's folder.

# Expects a release under `must not panic` to refuse the code that's on standard input, because each
# line that ends in `// refused` may panic. A release only reports five.
expect_refused() {
  { echo 'must not panic'; cat; } > src/main.stet
  if stet release > report.txt 2>&1; then
    cat src/main.stet
    echo "that was released, so README.md is out of date"
    exit 1
  fi

  for line in $(grep -n '// refused$' src/main.stet | cut -d: -f1); do
    grep -Eq "^src/main.stet:$line:.*(may panic|run out of stack)" report.txt || {
      cat -n src/main.stet report.txt
      echo "line $line wasn't refused"
      exit 1
    }
  done
}
