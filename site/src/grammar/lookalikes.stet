// All the words that only look like verbs. To place a new one, see what the page does with it:
//
// - It's converted, as a form of a built-in verb: put it in `lookalikes`.
// - It's asked about, but is hardly ever the reader: put it in `rarely_reader`.
// - It's named as an unlisted verb, or converted once a verb is added: put it in `ordinary_words`.
// - It's named as an unlisted verb only for a man or a woman: put it in `nouns_in_lo_or_la`.
// - A "tu" before it is asked about for no reason: put it in `nouns_after_tu`.
//
// The first two come from reading through the forms of every built-in verb, so look again when you
// add one. Each of their words needs a sentence in reference_lookalikes.txt, for the tests.

fn word_set(text: Str) -> Set<Text> { Set.of(text.words().list().map(word => Text(word))) }

// Nouns, adjectives, names, English words and forms of unlisted verbs that are spelled like a form
// for vos or tú. Each is asked about, or set aside where a noun is likely, as in "las pruebas". The
// same word without its -s is taken for a noun too.
pub const lookalikes = word_set("""
  abras adjuntas agendas andas andes armas ayudas borras buscas cancelas canceles cargas cargues
  cierres cobras cobres comas comete completas compras consultas contestas contestes copias copies
  correrías create cuentas date debes deciles dejes descargas descargues dinos disculpas diste
  dormite dudas elegías empieces entregas eras escribas escuchas esperas estate fijas firmas firmes
  fueras guardas hablas haces hayas haz informes invites léame léeme llamas mandala mándala mandalas
  mándalas mandas miras molestas muestras paganos pagas pasas pases perdones preguntas presentes
  pruebas publicas quedas sacas sal sales salte saludes saques subas sumas terminate tomas tomás
  tomate vete viste vivas
  """)

// The "haces" and "Tomás" above aren't the plurals of these, so a "tu" before one is asked about.
// A hunch still takes them for nouns.
pub const false_singulars = word_set("hace tomá")

// Forms of built-in verbs that are nearly always something else. Each is set aside, unless its
// neighbors point to the reader, as in "usted es".
pub const rarely_reader = word_set("""
  abriles andale dale dela delas delo delos entre es era estela estelas fue fuera habrá habría había
  hace haya hubo informales registrales salinos salle sé sea sela selas sele seles selo selos seme
  senos sépalo sépalos será sería sete terminales vela velas vele veles velo velos
  """)

// No built-in verb has these. None is named as an unlisted verb, whatever it ends in, and if an
// added verb has one, it's set aside even beside "usted". The names are here because a capital says
// nothing at the start of a sentence.
pub const ordinary_words = word_set("""
  acierte además advierte alerte allá andrés antes aparte arte asiste atrás autoparte baluarte
  cartela chiste compás consiste contraparte contraste convierte cortés demás descarte desgaste
  despierte después detrás divierte duarte encarte entonces estandarte estrés existe exprés francés
  fuerte grandote imparte inerte inés inglés inserte insiste interés invierte iriarte jamás japonés
  mamá marte mientras muerte nada nicolás oferte ojalá país papá para parte persiste portugués quizá
  quizás reparte revés revierte sobre sofá suerte tarde través triste ugarte una uriarte vierte
  """)

// These are ordinary words too, but straight after vos, tú or te they're named as unlisted verbs.
pub const ordinary_plurals = word_set("cartelas tardes unas")

pub fn is_ordinary(word: Str) -> Bool { ordinary_words.has(word) or ordinary_plurals.has(word) }

// These aren't taken for an unlisted infinitive with the other gender's pronoun, as "lograrlo" is.
pub const nouns_in_lo_or_la = word_set("""
  carla carlo charla giancarlo karla merlo mirlo montecarlo perla
  """)

// Singular nouns, and one adjective, that are spelled as a built-in command, most of them with a
// pronoun. A "tu" before one is a possessive, and converts unasked.
pub const nouns_after_tu = word_set("""
  continua estela léame léeme mandala mándala sépalo tomate vela velo
  """)
