// The species list that the tests share.
pub const insects = """
  genus,species,authority
  Apis,mellifera,"Linnaeus, 1758"
  Apis,mellifera carnica,"Pollmann, 1879"
  Apis,dorsata,
  Andrena,dorsata,
  Aedes,aegypti,
  Anopheles,gambiae,
  Musca,domestica,L.
  Manduca,sexta,"(Linnaeus, 1763)"
  Polygonia,c-album,
  Vanessa,,
  """

// Every species here has an author and a year.
pub const credited_insects = """
  genus,species,authority
  Manduca,sexta,"(Linnaeus, 1763)"
  Musca,domestica,"Linnaeus, 1758"
  Anax,junius,"(Drury, 1773)"
  Apis,cerana,"Fabricius, 1793"
  Drosophila,hydei,"Sturtevant, 1921"
  Episyrphus,balteatus,"(De Geer, 1776)"
  """
