# A helper for the scripts that need large charts. It has no #! line, so it isn't run as a test.

# Writes the file charts by an awk program, which calls chart(kid, father, mother) for each one. A
# parent that's left out is unknown. below(n) gives the same random numbers in any awk.
write_charts() {
  awk 'function below(n) { seed = seed * 16807 % 2147483647; return seed % n }
    function chart(kid, father, mother) {
      print (father ? "/-- " father "\n" : "") kid (mother ? "\n\\-- " mother : "") "\n"
    }
    BEGIN { seed = 1; '"$1"' }' > charts
}
