# Copies the generated cardsheet.h, and gives each setting a default of 0 in C++. That header is C, which
# has no defaults. A class that wrapped its struct, or derived from it, would break callers that pass their
# settings to the C functions, or name the fields in braces.

$0 == "typedef struct {" {
  in_struct = 1
  fields = ""
  next
}

!in_struct { print; next }

!/^}/ { fields = fields $0 "\n"; next }

{
  in_struct = 0
  for_c = "typedef struct {\n" fields $0
  if ($0 != "} cardsheet_Settings;") { print for_c; next }

  gsub(/;\n/, " = {};\n", fields)
  print "#ifdef __cplusplus\nstruct cardsheet_Settings {\n" fields "};\n#else\n" for_c "\n#endif"
}
