// Input that the tests of several modules share.

pub const profile_text = """
  # The markers are those of MDF.
  headword \\lx
  plural?  \\pl
  class?   \\nc \\cl
  sense+
    number?  \\sn
    meaning+ \\ge
    example*
      text        \\xv
      translation \\xe
  """
