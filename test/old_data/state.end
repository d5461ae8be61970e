
190223684 10922 23 2 4713
