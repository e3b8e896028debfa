// The species lists that the tests share.

pub const insects = """
  genus,species,authority
  Apis,mellifera,"Linnaeus, 1758"
  Apis,mellifera carnica,"Pollmann, 1879"
  Apis,dorsata,
  Andrena,dorsata,
  Aedes,aegypti,
  Anopheles,gambiae,
  Musca,domestica,L.
  Manduca,sexta,"(Linnaeus, 1763)"
  Polygonia,c-album,
  Vanessa,,
  """

// Every species here has an author and a year.
pub const credited_insects = """
  genus,species,authority
  Manduca,sexta,"(Linnaeus, 1763)"
  Musca,domestica,"Linnaeus, 1758"
  Anax,junius,"(Drury, 1773)"
  Apis,cerana,"Fabricius, 1793"
  Drosophila,hydei,"Sturtevant, 1921"
  Episyrphus,balteatus,"(De Geer, 1776)"
  """

pub const classified_insects = """
  genus,species,authority,order,family
  Manduca,sexta,"(Linnaeus, 1763)",Lepidoptera,Sphingidae
  Apis,mellifera,"Linnaeus, 1758",Hymenoptera,Apidae
  Apis,cerana,"Fabricius, 1793",,Apidae
  Drosophila,melanogaster,"Meigen, 1830",Diptera,Drosophilidae
  Eristalis,tenax,"(Linnaeus, 1758)",Diptera,Syrphidae
  Spodoptera,exigua,"(Hübner, [1808])",Lepidoptera,Noctuidae
  Macroglossum,stellatarum,,Lepidoptera,
  """

pub const mosquitoes = """
  genus,species,authority,order,family,abbreviation
  Culex,quinquefasciatus,"Say, 1823",Diptera,Culicidae,
  Culex,pipiens,"Linnaeus, 1758",Diptera,Culicidae,Cx.
  Culex,pipiens molestus,"Forsskål, 1775",Diptera,Culicidae,Cx
  Aedes,aegypti,"(Linnaeus, 1762)",Diptera,Culicidae,
  Aedes,,,,,Ae.
  Anopheles,gambiae,"Giles, 1902",Diptera,Culicidae,An
  Drosophila,melanogaster,"Meigen, 1830",Diptera,Drosophilidae,
  """

// Anax starts with the letters that are listed for Anopheles, and Calliphora has Culex's initial.
pub const rivals = """
  genus,species,authority,abbreviation
  Manduca,sexta,"(Linnaeus, 1763)",
  Apis,mellifera,,
  Anax,junius,,
  Anopheles,gambiae,,An.
  Culex,pipiens,,Cx.
  Calliphora,vicina,,
  """

// These genera share none, one or several of their first letters.
pub const assorted_insects = """
  genus,species,authority
  Aedes,,
  Anax,junius,"(Drury, 1773)"
  Anopheles,gambiae,"Giles, 1902"
  Apis,cerana,"Fabricius, 1793"
  Apis,mellifera,"Linnaeus, 1758"
  Apis,mellifera carnica,"Pollmann, 1879"
  Bibio,marci major,
  Bombus,impatiens,"Cresson, 1863"
  Bombyx,mori,
  Manduca,sexta,"(Linnaeus, 1763)"
  """

// These have families, a subspecies, and genera that share an initial.
pub const flying_insects = """
  genus,species,authority,order,family
  Manduca,sexta,"(Linnaeus, 1763)",Lepidoptera,Sphingidae
  Musca,domestica,"Linnaeus, 1758",Diptera,Muscidae
  Apis,mellifera,"Linnaeus, 1758",Hymenoptera,Apidae
  Apis,mellifera carnica,"Pollmann, 1879",Hymenoptera,Apidae
  Aedes,aegypti,,Diptera,Culicidae
  Anax,junius,"(Drury, 1773)",Odonata,Aeshnidae
  """
