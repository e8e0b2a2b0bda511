# Sentences that say nothing to the reader, for the tests. Each word in brackets is spelled like a
# form of a listed verb. Write a sentence here before you add a word to lookalikes.stet.

# Nouns
Faltan dos [firmas], tres [copias] y varias [entregas].
Recibimos muchas [consultas], [preguntas] y [dudas].
Hay [pruebas], [muestras] y [descargas] pendientes.
Revisamos [cuentas], [compras], [pagas] e [informes].
Llevamos dos [agendas] con [sumas], [debes] y haberes.
Anunciaron [subas], [cierres] y nuevas [ayudas].
Pedimos [disculpas] y mil [perdones] por tantas [esperas].
Mandaron [saludes] y [presentes], y dos [contestas] por carta.
Registraron [cargas], [cargues] y [descargues] de [sacas].
Vendieron [armas], [cobres], [sales] y [guardas] de tela.
Agregaron [sal], [tomate] y [pasas].
Quedaron [borras] de café en dos [tomas].
Vimos [llamas], [cobras], [hayas], [abras] y arroyos [salinos].
Salieron en [andas] y entre [vivas].
Faltan [comas] en tres [elegías] de antiguos [escribas].
Son [hablas] de otras [eras], con [dejes] rurales.
Hubo [escuchas], [buscas] y [correrías].
Cerraron dos [cancelas] con [miras] a cumplir viejas [mandas].
Practicaron [saques], [pases] y [empieces] de partido.
Proyectan dos [haces] de luz, y no solo medio [haz].
Pintaron otro [mandala], y ya son diez [mandalas].
En Perú dicen [mándala] y [mándalas].
Dibujaron [dinos] para chicos de quince [abriles].
Dividimos ingresos en diez [deciles].
Incluimos archivo [léeme] o [léame], según convenga.
Un barco a [vela] dejó [estela], y dos sin [velas] dejaron [estelas].
Compraron [velo] blanco y dos [velos] negros.
Calculamos [senos] y cosenos en dos [terminales].
Contamos cinco [sépalos], y otro [sépalo] seco.
Instalaron [canceles] de baño.
Cobraron demasiados [fueras] de juego.

# English, as programmers and their clients use it
Falla [create], pero no [terminate].
Faltan [copies] e [invites] para clientes de real [estate].

# Adjectives
Van [adjuntas] las fotos, ya [completas].
Tenemos tarifas [fijas] y precios [firmes].
Son alertas [molestas], y a veces voces [quedas].
Hubo testigos [contestes] en charlas [informales].
Estudian ritos [paganos] y datos [registrales].

# Names
[Tomás] cruzó los [Andes].
Fuimos a [Delos] con alumnos de La [Salle].

# Verbs that aren't on the list, for someone else
Nadie [comete] dos veces ese error.
Ojalá nadie [dormite], ni [salte], ni [vete] esa ley.
Ana [viste] de negro.
Quizá ese mapa [date] de 1900, y ese pueblo [diste] poco.
Que alguien [vele] por eso.

# Listed verbs, for nobody in particular
[Es] tarde, [era] tarde, [fue] tarde, [será] tarde o [sería] tarde.
[Había], [hubo], [habrá] o [habría] demoras, [haya] o no aviso.
[Hace] frío [fuera], o [sea], [entre] cero y cinco grados.
Yo no [sé].
Bueno, [dale], o [andale], como dicen allá.

# Slips of the keyboard, and words that are far rarer as commands than as anything else
Obras [publicas], sin tilde.
Quiso decir que no [veles], y puso [dela], [delas] y [delo] sin espacio.
Sin espacio quedan [sela], [selas], [sele], [seles], [selo], [selos], [seme] y [sete].
