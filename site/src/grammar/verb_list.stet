// The verbs that the page knows. Any other is left as it was typed.
import ./conjugation { Verb }

pub const verbs: List<Verb> = [
  Verb { infinitive: "abrir", english: "open", participle: "abierto" },
  Verb { infinitive: "aceptar", english: "accept" },
  Verb { infinitive: "aclarar", english: "clarify", object: :indirect },
  Verb { infinitive: "acompañar", english: "accompany", object: :direct },
  Verb {
    infinitive: "acordar",
    english: "agree, remember",
    object: :reflexive,
    stressed: "acuerd",
  },
  Verb { infinitive: "actualizar", english: "update" },
  Verb { infinitive: "adjuntar", english: "attach", object: :indirect },
  Verb { infinitive: "agendar", english: "schedule" },
  Verb { infinitive: "agradecer", english: "thank", object: :indirect, subjunctive: "agradezc" },
  Verb { infinitive: "agregar", english: "add" },
  Verb { infinitive: "andar", english: "go, be doing", preterite: "anduv", takes_commands: false },
  Verb { infinitive: "aprobar", english: "approve", stressed: "aprueb" },
  Verb { infinitive: "armar", english: "put together" },
  Verb { infinitive: "arreglar", english: "fix" },
  Verb { infinitive: "asegurar", english: "make sure", object: :reflexive },
  Verb { infinitive: "atender", english: "attend to", object: :direct, stressed: "atiend" },
  Verb { infinitive: "avisar", english: "let know", object: :indirect },
  Verb { infinitive: "ayudar", english: "help", object: :direct },
  Verb { infinitive: "borrar", english: "delete" },
  Verb { infinitive: "buscar", english: "look for", object: :direct },
  Verb { infinitive: "cambiar", english: "change" },
  Verb { infinitive: "cancelar", english: "cancel" },
  Verb { infinitive: "cargar", english: "load" },
  Verb { infinitive: "cerrar", english: "close", stressed: "cierr" },
  Verb { infinitive: "chequear", english: "check" },
  Verb { infinitive: "cobrar", english: "charge", object: :indirect },
  Verb { infinitive: "comentar", english: "mention", object: :indirect },
  Verb { infinitive: "comer", english: "eat" },
  Verb { infinitive: "compartir", english: "share", object: :indirect },
  Verb { infinitive: "completar", english: "fill in" },
  Verb { infinitive: "comprar", english: "buy" },
  Verb { infinitive: "comunicar", english: "get in touch", object: :reflexive },
  Verb { infinitive: "conectar", english: "connect", object: :reflexive },
  Verb { infinitive: "confiar", english: "trust", stressed: "confí" },
  Verb { infinitive: "configurar", english: "configure" },
  Verb { infinitive: "confirmar", english: "confirm", object: :indirect },
  Verb { infinitive: "conocer", english: "know", object: :direct, subjunctive: "conozc" },
  Verb { infinitive: "conseguir", english: "get", stressed: "consigu", weak: "consigu" },
  Verb { infinitive: "considerar", english: "consider" },
  Verb { infinitive: "consultar", english: "consult" },
  Verb { infinitive: "contactar", english: "contact", object: :direct },
  Verb { infinitive: "contar", english: "tell, count", object: :indirect, stressed: "cuent" },
  Verb { infinitive: "contestar", english: "answer", object: :indirect },
  Verb { infinitive: "continuar", english: "continue", stressed: "continú" },
  Verb { infinitive: "copiar", english: "copy" },
  Verb { infinitive: "corregir", english: "correct", stressed: "corrig", weak: "corrig" },
  Verb { infinitive: "correr", english: "run" },
  Verb { infinitive: "crear", english: "create" },
  Verb { infinitive: "creer", english: "believe" },
  Verb { infinitive: "cuidar", english: "take care", object: :reflexive },
  Verb { infinitive: "dar", english: "give", object: :indirect, preterite: "d" },
  Verb { infinitive: "deber", english: "owe, must", object: :indirect, takes_commands: false },
  Verb { infinitive: "decidir", english: "decide" },
  Verb {
    infinitive: "decir",
    english: "say",
    object: :indirect,
    stressed: "dic",
    weak: "dic",
    subjunctive: "dig",
    preterite: "dij",
    future: "dir",
    participle: "dicho",
    command: "di",
  },
  Verb { infinitive: "dejar", english: "leave, let" },
  Verb { infinitive: "descargar", english: "download" },
  Verb { infinitive: "desear", english: "wish", object: :indirect, takes_commands: false },
  Verb {
    infinitive: "devolver",
    english: "give back",
    object: :indirect,
    stressed: "devuelv",
    participle: "devuelto",
  },
  Verb { infinitive: "disculpar", english: "excuse" },
  Verb { infinitive: "dormir", english: "sleep", stressed: "duerm", weak: "durm" },
  Verb { infinitive: "dudar", english: "doubt" },
  Verb { infinitive: "ejecutar", english: "run" },
  Verb { infinitive: "elegir", english: "choose", stressed: "elig", weak: "elig" },
  Verb { infinitive: "empezar", english: "begin", stressed: "empiez" },
  Verb { infinitive: "encontrar", english: "find", object: :direct, stressed: "encuentr" },
  Verb { infinitive: "entender", english: "understand", object: :direct, stressed: "entiend" },
  Verb { infinitive: "entrar", english: "go in" },
  Verb { infinitive: "entregar", english: "deliver", object: :indirect },
  Verb { infinitive: "enviar", english: "send", object: :indirect, stressed: "enví" },
  Verb { infinitive: "escribir", english: "write", object: :indirect, participle: "escrito" },
  Verb { infinitive: "escuchar", english: "listen", object: :direct },
  Verb { infinitive: "esperar", english: "wait, hope", object: :direct },
  Verb { infinitive: "estar", english: "be", preterite: "estuv" },
  Verb { infinitive: "explicar", english: "explain", object: :indirect },
  Verb { infinitive: "fijar", english: "check, notice", object: :reflexive },
  Verb { infinitive: "firmar", english: "sign" },
  Verb { infinitive: "guardar", english: "save, keep" },
  Verb {
    infinitive: "haber",
    english: "have (done)",
    subjunctive: "hay",
    preterite: "hub",
    future: "habr",
    takes_commands: false,
  },
  Verb { infinitive: "hablar", english: "speak", object: :indirect },
  Verb {
    infinitive: "hacer",
    english: "do, make",
    subjunctive: "hag",
    preterite: "hic",
    future: "har",
    participle: "hecho",
    command: "haz",
  },
  Verb { infinitive: "imaginar", english: "imagine", object: :reflexive },
  Verb { infinitive: "incluir", english: "include", stressed: "incluy", subjunctive: "incluy" },
  Verb { infinitive: "indicar", english: "indicate", object: :indirect },
  Verb { infinitive: "informar", english: "inform", object: :indirect },
  Verb { infinitive: "ingresar", english: "log in, enter" },
  Verb { infinitive: "instalar", english: "install" },
  Verb { infinitive: "intentar", english: "try" },
  Verb { infinitive: "invitar", english: "invite", object: :direct },
  Verb { infinitive: "ir", english: "go", object: :reflexive, subjunctive: "vay" },
  Verb { infinitive: "leer", english: "read" },
  Verb { infinitive: "llamar", english: "call", object: :direct },
  Verb { infinitive: "llegar", english: "arrive", object: :indirect },
  Verb { infinitive: "llevar", english: "take, carry" },
  Verb { infinitive: "mandar", english: "send", object: :indirect },
  Verb {
    infinitive: "mantener",
    english: "keep",
    object: :direct,
    stressed: "mantien",
    subjunctive: "manteng",
    preterite: "mantuv",
    future: "mantendr",
    command: "mantén",
  },
  Verb { infinitive: "mirar", english: "look" },
  Verb { infinitive: "molestar", english: "bother", object: :direct },
  Verb { infinitive: "mostrar", english: "show", object: :indirect, stressed: "muestr" },
  Verb { infinitive: "mover", english: "move", stressed: "muev" },
  Verb { infinitive: "necesitar", english: "need", object: :direct, takes_commands: false },
  Verb { infinitive: "ofrecer", english: "offer", object: :indirect, subjunctive: "ofrezc" },
  Verb { infinitive: "olvidar", english: "forget", object: :reflexive },
  Verb { infinitive: "opinar", english: "think" },
  Verb { infinitive: "pagar", english: "pay", object: :indirect },
  Verb { infinitive: "pasar", english: "pass, send", object: :indirect },
  Verb { infinitive: "pedir", english: "ask for", object: :indirect, stressed: "pid", weak: "pid" },
  Verb { infinitive: "pensar", english: "think", stressed: "piens" },
  Verb { infinitive: "perder", english: "lose", stressed: "pierd" },
  Verb { infinitive: "perdonar", english: "forgive" },
  Verb { infinitive: "permitir", english: "allow", object: :indirect },
  Verb {
    infinitive: "poder",
    english: "be able",
    stressed: "pued",
    weak: "pud",
    preterite: "pud",
    future: "podr",
    takes_commands: false,
  },
  Verb {
    infinitive: "poner",
    english: "put",
    subjunctive: "pong",
    preterite: "pus",
    future: "pondr",
    participle: "puesto",
    command: "pon",
  },
  Verb {
    infinitive: "preferir",
    english: "prefer",
    stressed: "prefier",
    weak: "prefir",
    takes_commands: false,
  },
  Verb { infinitive: "preguntar", english: "ask", object: :indirect },
  Verb { infinitive: "preocupar", english: "worry", object: :reflexive },
  Verb { infinitive: "preparar", english: "prepare" },
  Verb { infinitive: "presentar", english: "present", object: :indirect },
  Verb { infinitive: "probar", english: "try, test", stressed: "prueb" },
  Verb {
    infinitive: "proponer",
    english: "propose",
    object: :indirect,
    subjunctive: "propong",
    preterite: "propus",
    future: "propondr",
    participle: "propuesto",
    command: "propón",
  },
  Verb { infinitive: "publicar", english: "publish" },
  Verb { infinitive: "quedar", english: "stay, be left", object: :reflexive },
  Verb {
    infinitive: "querer",
    english: "want",
    stressed: "quier",
    preterite: "quis",
    future: "querr",
    takes_commands: false,
  },
  Verb { infinitive: "recibir", english: "receive", object: :direct },
  Verb { infinitive: "recomendar", english: "recommend", object: :indirect, stressed: "recomiend" },
  Verb {
    infinitive: "recordar",
    english: "remember, remind",
    object: :indirect,
    stressed: "recuerd",
  },
  Verb { infinitive: "reenviar", english: "forward", object: :indirect, stressed: "reenví" },
  Verb { infinitive: "registrar", english: "register", object: :reflexive },
  Verb { infinitive: "reiniciar", english: "restart" },
  Verb {
    infinitive: "repetir",
    english: "repeat",
    object: :indirect,
    stressed: "repit",
    weak: "repit",
  },
  Verb { infinitive: "resolver", english: "solve", stressed: "resuelv", participle: "resuelto" },
  Verb { infinitive: "responder", english: "reply", object: :indirect },
  Verb { infinitive: "reunir", english: "meet", object: :reflexive, stressed: "reún" },
  Verb { infinitive: "revisar", english: "review" },
  Verb {
    infinitive: "saber",
    english: "know",
    subjunctive: "sep",
    preterite: "sup",
    future: "sabr",
  },
  Verb { infinitive: "sacar", english: "take out" },
  Verb {
    infinitive: "salir",
    english: "go out",
    subjunctive: "salg",
    future: "saldr",
    command: "sal",
  },
  Verb { infinitive: "saludar", english: "greet", object: :direct },
  Verb { infinitive: "seguir", english: "follow, go on", stressed: "sigu", weak: "sigu" },
  Verb { infinitive: "sentar", english: "sit", object: :reflexive, stressed: "sient" },
  Verb {
    infinitive: "sentir",
    english: "feel",
    object: :reflexive,
    stressed: "sient",
    weak: "sint",
  },
  Verb { infinitive: "ser", english: "be", subjunctive: "se" },
  Verb { infinitive: "solicitar", english: "request", object: :indirect },
  Verb { infinitive: "subir", english: "upload, go up" },
  Verb {
    infinitive: "sugerir",
    english: "suggest",
    object: :indirect,
    stressed: "sugier",
    weak: "sugir",
  },
  Verb { infinitive: "sumar", english: "add, join", object: :reflexive },
  Verb {
    infinitive: "tener",
    english: "have",
    stressed: "tien",
    subjunctive: "teng",
    preterite: "tuv",
    future: "tendr",
    command: "ten",
  },
  Verb { infinitive: "terminar", english: "finish" },
  Verb { infinitive: "tomar", english: "take" },
  Verb { infinitive: "trabajar", english: "work" },
  Verb {
    infinitive: "traer",
    english: "bring",
    object: :indirect,
    subjunctive: "traig",
    preterite: "traj",
  },
  Verb { infinitive: "usar", english: "use" },
  Verb { infinitive: "utilizar", english: "use" },
  Verb {
    infinitive: "venir",
    english: "come",
    stressed: "vien",
    weak: "vin",
    subjunctive: "veng",
    preterite: "vin",
    future: "vendr",
    command: "ven",
  },
  Verb {
    infinitive: "ver",
    english: "see",
    object: :direct,
    subjunctive: "ve",
    preterite: "v",
    participle: "visto",
  },
  Verb { infinitive: "verificar", english: "verify" },
  Verb { infinitive: "vivir", english: "live" },
  Verb { infinitive: "volver", english: "come back", stressed: "vuelv", participle: "vuelto" },
]
