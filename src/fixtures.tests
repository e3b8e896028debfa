// The species list that the tests share.
pub const insects = """
  genus,species,authority
  Apis,mellifera,"Linnaeus, 1758"
  Apis,mellifera carnica,"Pollmann, 1879"
  Apis,dorsata,
  Andrena,dorsata,
  Aedes,aegypti,
  Anopheles,gambiae,
  Musca,domestica,L.
  Manduca,sexta,"(Linnaeus, 1763)"
  Polygonia,c-album,
  Vanessa,,
  """
