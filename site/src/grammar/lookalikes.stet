// Words that are spelled like a form for vos or tú, and can be something else. These were found by
// reading through the forms of every listed verb, so look again when you add one. Each is also used
// in a sentence of reference_lookalikes.txt, which the tests check these against.

fn word_set(text: Str) -> Set<Text> { Set.of(text.words().list().map(word => Text(word))) }

// Nouns, adjectives, names, English words, and forms of verbs that aren't on the list.
pub const lookalikes = word_set("""
  abras adjuntas agendas andas andes armas ayudas borras buscas cancelas canceles cargas cargues
  cierres cobras cobres comas comete completas compras consultas contestas contestes copias copies
  correrías create cuentas date debes deciles dejes descargas descargues dinos disculpas diste
  dormite dudas elegías empieces entregas eras escribas escuchas esperas estate fijas firmas firmes
  fueras guardas hablas haces hayas haz informes invites léame léeme llamas mandala mándala mandalas
  mándalas mandas miras molestas muestras paganos pagas pasas pases perdones preguntas presentes
  pruebas publicas quedas sacas sal sales salte saludes saques subas sumas terminate tomas tomás
  tomate vete viste vivas
  """)

// These are nearly always something else, so the page marks them only faintly.
pub const rarely_reader = word_set("""
  abriles andale dale dela delas delo delos entre es era estela estelas fue fuera habrá habría había
  hace haya hubo informales registrales salinos salle sé sea sela selas sele seles selo selos seme
  senos sépalo sépalos será sería sete terminales vela velas vele veles velo velos
  """)
