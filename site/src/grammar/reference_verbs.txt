# The principal parts of every listed verb, for the tests. They were written out by hand, and have to
# stay that way: a row that's copied from the page's own output checks nothing.
#
# The columns are
#   infinitive, gerund and participle
#   present, for vos, tú and usted
#   subjunctive, for tú and usted
#   preterite, for yo, tú, usted and ellos
#   imperfect and future, for usted
#   command, for vos, tú and usted, or a dash if the page knows none
#   the same with "me" attached
#   what "te" is when someone else does it to the reader: le, lo (or la), or ? if it depends

abrir abriendo abierto | abrís abres abre | abras abra | abrí abriste abrió abrieron | abría abrirá | abrí abre abra | abrime ábreme ábrame | ?
aceptar aceptando aceptado | aceptás aceptas acepta | aceptes acepte | acepté aceptaste aceptó aceptaron | aceptaba aceptará | aceptá acepta acepte | aceptame acéptame acépteme | ?
aclarar aclarando aclarado | aclarás aclaras aclara | aclares aclare | aclaré aclaraste aclaró aclararon | aclaraba aclarará | aclará aclara aclare | aclarame aclárame acláreme | le
acompañar acompañando acompañado | acompañás acompañas acompaña | acompañes acompañe | acompañé acompañaste acompañó acompañaron | acompañaba acompañará | acompañá acompaña acompañe | acompañame acompáñame acompáñeme | lo
acordar acordando acordado | acordás acuerdas acuerda | acuerdes acuerde | acordé acordaste acordó acordaron | acordaba acordará | acordá acuerda acuerde | acordame acuérdame acuérdeme | ?
actualizar actualizando actualizado | actualizás actualizas actualiza | actualices actualice | actualicé actualizaste actualizó actualizaron | actualizaba actualizará | actualizá actualiza actualice | actualizame actualízame actualíceme | ?
adjuntar adjuntando adjuntado | adjuntás adjuntas adjunta | adjuntes adjunte | adjunté adjuntaste adjuntó adjuntaron | adjuntaba adjuntará | adjuntá adjunta adjunte | adjuntame adjúntame adjúnteme | le
agendar agendando agendado | agendás agendas agenda | agendes agende | agendé agendaste agendó agendaron | agendaba agendará | agendá agenda agende | agendame agéndame agéndeme | ?
agradecer agradeciendo agradecido | agradecés agradeces agradece | agradezcas agradezca | agradecí agradeciste agradeció agradecieron | agradecía agradecerá | agradecé agradece agradezca | agradeceme agradéceme agradézcame | le
agregar agregando agregado | agregás agregas agrega | agregues agregue | agregué agregaste agregó agregaron | agregaba agregará | agregá agrega agregue | agregame agrégame agrégueme | ?
andar andando andado | andás andas anda | andes ande | anduve anduviste anduvo anduvieron | andaba andará | - | - | ?
aprobar aprobando aprobado | aprobás apruebas aprueba | apruebes apruebe | aprobé aprobaste aprobó aprobaron | aprobaba aprobará | aprobá aprueba apruebe | aprobame apruébame apruébeme | ?
armar armando armado | armás armas arma | armes arme | armé armaste armó armaron | armaba armará | armá arma arme | armame ármame ármeme | ?
arreglar arreglando arreglado | arreglás arreglas arregla | arregles arregle | arreglé arreglaste arregló arreglaron | arreglaba arreglará | arreglá arregla arregle | arreglame arréglame arrégleme | ?
asegurar asegurando asegurado | asegurás aseguras asegura | asegures asegure | aseguré aseguraste aseguró aseguraron | aseguraba asegurará | asegurá asegura asegure | asegurame asegúrame asegúreme | ?
atender atendiendo atendido | atendés atiendes atiende | atiendas atienda | atendí atendiste atendió atendieron | atendía atenderá | atendé atiende atienda | atendeme atiéndeme atiéndame | lo
avisar avisando avisado | avisás avisas avisa | avises avise | avisé avisaste avisó avisaron | avisaba avisará | avisá avisa avise | avisame avísame avíseme | le
ayudar ayudando ayudado | ayudás ayudas ayuda | ayudes ayude | ayudé ayudaste ayudó ayudaron | ayudaba ayudará | ayudá ayuda ayude | ayudame ayúdame ayúdeme | lo
borrar borrando borrado | borrás borras borra | borres borre | borré borraste borró borraron | borraba borrará | borrá borra borre | borrame bórrame bórreme | ?
buscar buscando buscado | buscás buscas busca | busques busque | busqué buscaste buscó buscaron | buscaba buscará | buscá busca busque | buscame búscame búsqueme | lo
cambiar cambiando cambiado | cambiás cambias cambia | cambies cambie | cambié cambiaste cambió cambiaron | cambiaba cambiará | cambiá cambia cambie | cambiame cámbiame cámbieme | ?
cancelar cancelando cancelado | cancelás cancelas cancela | canceles cancele | cancelé cancelaste canceló cancelaron | cancelaba cancelará | cancelá cancela cancele | cancelame cancélame cancéleme | ?
cargar cargando cargado | cargás cargas carga | cargues cargue | cargué cargaste cargó cargaron | cargaba cargará | cargá carga cargue | cargame cárgame cárgueme | ?
cerrar cerrando cerrado | cerrás cierras cierra | cierres cierre | cerré cerraste cerró cerraron | cerraba cerrará | cerrá cierra cierre | cerrame ciérrame ciérreme | ?
chequear chequeando chequeado | chequeás chequeas chequea | chequees chequee | chequeé chequeaste chequeó chequearon | chequeaba chequeará | chequeá chequea chequee | chequeame chequéame chequéeme | ?
cobrar cobrando cobrado | cobrás cobras cobra | cobres cobre | cobré cobraste cobró cobraron | cobraba cobrará | cobrá cobra cobre | cobrame cóbrame cóbreme | le
comentar comentando comentado | comentás comentas comenta | comentes comente | comenté comentaste comentó comentaron | comentaba comentará | comentá comenta comente | comentame coméntame coménteme | le
comer comiendo comido | comés comes come | comas coma | comí comiste comió comieron | comía comerá | comé come coma | comeme cómeme cómame | ?
compartir compartiendo compartido | compartís compartes comparte | compartas comparta | compartí compartiste compartió compartieron | compartía compartirá | compartí comparte comparta | compartime compárteme compártame | le
completar completando completado | completás completas completa | completes complete | completé completaste completó completaron | completaba completará | completá completa complete | completame complétame compléteme | ?
comprar comprando comprado | comprás compras compra | compres compre | compré compraste compró compraron | compraba comprará | comprá compra compre | comprame cómprame cómpreme | ?
comunicar comunicando comunicado | comunicás comunicas comunica | comuniques comunique | comuniqué comunicaste comunicó comunicaron | comunicaba comunicará | comunicá comunica comunique | comunicame comunícame comuníqueme | ?
conectar conectando conectado | conectás conectas conecta | conectes conecte | conecté conectaste conectó conectaron | conectaba conectará | conectá conecta conecte | conectame conéctame conécteme | ?
confiar confiando confiado | confiás confías confía | confíes confíe | confié confiaste confió confiaron | confiaba confiará | confiá confía confíe | confiame confíame confíeme | ?
configurar configurando configurado | configurás configuras configura | configures configure | configuré configuraste configuró configuraron | configuraba configurará | configurá configura configure | configurame configúrame configúreme | ?
confirmar confirmando confirmado | confirmás confirmas confirma | confirmes confirme | confirmé confirmaste confirmó confirmaron | confirmaba confirmará | confirmá confirma confirme | confirmame confírmame confírmeme | le
conocer conociendo conocido | conocés conoces conoce | conozcas conozca | conocí conociste conoció conocieron | conocía conocerá | conocé conoce conozca | conoceme conóceme conózcame | lo
conseguir consiguiendo conseguido | conseguís consigues consigue | consigas consiga | conseguí conseguiste consiguió consiguieron | conseguía conseguirá | conseguí consigue consiga | conseguime consígueme consígame | ?
considerar considerando considerado | considerás consideras considera | consideres considere | consideré consideraste consideró consideraron | consideraba considerará | considerá considera considere | considerame considérame considéreme | ?
consultar consultando consultado | consultás consultas consulta | consultes consulte | consulté consultaste consultó consultaron | consultaba consultará | consultá consulta consulte | consultame consúltame consúlteme | ?
contactar contactando contactado | contactás contactas contacta | contactes contacte | contacté contactaste contactó contactaron | contactaba contactará | contactá contacta contacte | contactame contáctame contácteme | lo
contar contando contado | contás cuentas cuenta | cuentes cuente | conté contaste contó contaron | contaba contará | contá cuenta cuente | contame cuéntame cuénteme | le
contestar contestando contestado | contestás contestas contesta | contestes conteste | contesté contestaste contestó contestaron | contestaba contestará | contestá contesta conteste | contestame contéstame contésteme | le
continuar continuando continuado | continuás continúas continúa | continúes continúe | continué continuaste continuó continuaron | continuaba continuará | continuá continúa continúe | continuame continúame continúeme | ?
copiar copiando copiado | copiás copias copia | copies copie | copié copiaste copió copiaron | copiaba copiará | copiá copia copie | copiame cópiame cópieme | ?
corregir corrigiendo corregido | corregís corriges corrige | corrijas corrija | corregí corregiste corrigió corrigieron | corregía corregirá | corregí corrige corrija | corregime corrígeme corríjame | ?
correr corriendo corrido | corrés corres corre | corras corra | corrí corriste corrió corrieron | corría correrá | corré corre corra | correme córreme córrame | ?
crear creando creado | creás creas crea | crees cree | creé creaste creó crearon | creaba creará | creá crea cree | creame créame créeme | ?
creer creyendo creído | creés crees cree | creas crea | creí creíste creyó creyeron | creía creerá | creé cree crea | creeme créeme créame | ?
cuidar cuidando cuidado | cuidás cuidas cuida | cuides cuide | cuidé cuidaste cuidó cuidaron | cuidaba cuidará | cuidá cuida cuide | cuidame cuídame cuídeme | ?
dar dando dado | das das da | des dé | di diste dio dieron | daba dará | da da dé | dame dame deme | le
deber debiendo debido | debés debes debe | debas deba | debí debiste debió debieron | debía deberá | - | - | le
decidir decidiendo decidido | decidís decides decide | decidas decida | decidí decidiste decidió decidieron | decidía decidirá | decidí decide decida | decidime decídeme decídame | ?
decir diciendo dicho | decís dices dice | digas diga | dije dijiste dijo dijeron | decía dirá | decí di diga | decime dime dígame | le
dejar dejando dejado | dejás dejas deja | dejes deje | dejé dejaste dejó dejaron | dejaba dejará | dejá deja deje | dejame déjame déjeme | ?
descargar descargando descargado | descargás descargas descarga | descargues descargue | descargué descargaste descargó descargaron | descargaba descargará | descargá descarga descargue | descargame descárgame descárgueme | ?
desear deseando deseado | deseás deseas desea | desees desee | deseé deseaste deseó desearon | deseaba deseará | - | - | le
devolver devolviendo devuelto | devolvés devuelves devuelve | devuelvas devuelva | devolví devolviste devolvió devolvieron | devolvía devolverá | devolvé devuelve devuelva | devolveme devuélveme devuélvame | le
disculpar disculpando disculpado | disculpás disculpas disculpa | disculpes disculpe | disculpé disculpaste disculpó disculparon | disculpaba disculpará | disculpá disculpa disculpe | disculpame discúlpame discúlpeme | ?
dormir durmiendo dormido | dormís duermes duerme | duermas duerma | dormí dormiste durmió durmieron | dormía dormirá | dormí duerme duerma | dormime duérmeme duérmame | ?
dudar dudando dudado | dudás dudas duda | dudes dude | dudé dudaste dudó dudaron | dudaba dudará | dudá duda dude | dudame dúdame dúdeme | ?
ejecutar ejecutando ejecutado | ejecutás ejecutas ejecuta | ejecutes ejecute | ejecuté ejecutaste ejecutó ejecutaron | ejecutaba ejecutará | ejecutá ejecuta ejecute | ejecutame ejecútame ejecúteme | ?
elegir eligiendo elegido | elegís eliges elige | elijas elija | elegí elegiste eligió eligieron | elegía elegirá | elegí elige elija | elegime elígeme elíjame | ?
empezar empezando empezado | empezás empiezas empieza | empieces empiece | empecé empezaste empezó empezaron | empezaba empezará | empezá empieza empiece | empezame empiézame empiéceme | ?
encontrar encontrando encontrado | encontrás encuentras encuentra | encuentres encuentre | encontré encontraste encontró encontraron | encontraba encontrará | encontrá encuentra encuentre | encontrame encuéntrame encuéntreme | lo
entender entendiendo entendido | entendés entiendes entiende | entiendas entienda | entendí entendiste entendió entendieron | entendía entenderá | entendé entiende entienda | entendeme entiéndeme entiéndame | lo
entrar entrando entrado | entrás entras entra | entres entre | entré entraste entró entraron | entraba entrará | entrá entra entre | entrame éntrame éntreme | ?
entregar entregando entregado | entregás entregas entrega | entregues entregue | entregué entregaste entregó entregaron | entregaba entregará | entregá entrega entregue | entregame entrégame entrégueme | le
enviar enviando enviado | enviás envías envía | envíes envíe | envié enviaste envió enviaron | enviaba enviará | enviá envía envíe | enviame envíame envíeme | le
escribir escribiendo escrito | escribís escribes escribe | escribas escriba | escribí escribiste escribió escribieron | escribía escribirá | escribí escribe escriba | escribime escríbeme escríbame | le
escuchar escuchando escuchado | escuchás escuchas escucha | escuches escuche | escuché escuchaste escuchó escucharon | escuchaba escuchará | escuchá escucha escuche | escuchame escúchame escúcheme | lo
esperar esperando esperado | esperás esperas espera | esperes espere | esperé esperaste esperó esperaron | esperaba esperará | esperá espera espere | esperame espérame espéreme | lo
estar estando estado | estás estás está | estés esté | estuve estuviste estuvo estuvieron | estaba estará | está está esté | estame estame esteme | ?
explicar explicando explicado | explicás explicas explica | expliques explique | expliqué explicaste explicó explicaron | explicaba explicará | explicá explica explique | explicame explícame explíqueme | le
fijar fijando fijado | fijás fijas fija | fijes fije | fijé fijaste fijó fijaron | fijaba fijará | fijá fija fije | fijame fíjame fíjeme | ?
firmar firmando firmado | firmás firmas firma | firmes firme | firmé firmaste firmó firmaron | firmaba firmará | firmá firma firme | firmame fírmame fírmeme | ?
guardar guardando guardado | guardás guardas guarda | guardes guarde | guardé guardaste guardó guardaron | guardaba guardará | guardá guarda guarde | guardame guárdame guárdeme | ?
haber habiendo habido | has has ha | hayas haya | hube hubiste hubo hubieron | había habrá | - | - | ?
hablar hablando hablado | hablás hablas habla | hables hable | hablé hablaste habló hablaron | hablaba hablará | hablá habla hable | hablame háblame hábleme | le
hacer haciendo hecho | hacés haces hace | hagas haga | hice hiciste hizo hicieron | hacía hará | hacé haz haga | haceme hazme hágame | ?
imaginar imaginando imaginado | imaginás imaginas imagina | imagines imagine | imaginé imaginaste imaginó imaginaron | imaginaba imaginará | imaginá imagina imagine | imaginame imagíname imagíneme | ?
incluir incluyendo incluido | incluís incluyes incluye | incluyas incluya | incluí incluiste incluyó incluyeron | incluía incluirá | incluí incluye incluya | incluime inclúyeme inclúyame | ?
indicar indicando indicado | indicás indicas indica | indiques indique | indiqué indicaste indicó indicaron | indicaba indicará | indicá indica indique | indicame indícame indíqueme | le
informar informando informado | informás informas informa | informes informe | informé informaste informó informaron | informaba informará | informá informa informe | informame infórmame infórmeme | le
ingresar ingresando ingresado | ingresás ingresas ingresa | ingreses ingrese | ingresé ingresaste ingresó ingresaron | ingresaba ingresará | ingresá ingresa ingrese | ingresame ingrésame ingréseme | ?
instalar instalando instalado | instalás instalas instala | instales instale | instalé instalaste instaló instalaron | instalaba instalará | instalá instala instale | instalame instálame instáleme | ?
intentar intentando intentado | intentás intentas intenta | intentes intente | intenté intentaste intentó intentaron | intentaba intentará | intentá intenta intente | intentame inténtame inténteme | ?
invitar invitando invitado | invitás invitas invita | invites invite | invité invitaste invitó invitaron | invitaba invitará | invitá invita invite | invitame invítame invíteme | lo
ir yendo ido | vas vas va | vayas vaya | fui fuiste fue fueron | iba irá | andá ve vaya | andame veme váyame | ?
leer leyendo leído | leés lees lee | leas lea | leí leíste leyó leyeron | leía leerá | leé lee lea | leeme léeme léame | ?
llamar llamando llamado | llamás llamas llama | llames llame | llamé llamaste llamó llamaron | llamaba llamará | llamá llama llame | llamame llámame llámeme | lo
llegar llegando llegado | llegás llegas llega | llegues llegue | llegué llegaste llegó llegaron | llegaba llegará | llegá llega llegue | llegame llégame llégueme | le
llevar llevando llevado | llevás llevas lleva | lleves lleve | llevé llevaste llevó llevaron | llevaba llevará | llevá lleva lleve | llevame llévame lléveme | ?
mandar mandando mandado | mandás mandas manda | mandes mande | mandé mandaste mandó mandaron | mandaba mandará | mandá manda mande | mandame mándame mándeme | le
mantener manteniendo mantenido | mantenés mantienes mantiene | mantengas mantenga | mantuve mantuviste mantuvo mantuvieron | mantenía mantendrá | mantené mantén mantenga | manteneme mantenme manténgame | lo
mirar mirando mirado | mirás miras mira | mires mire | miré miraste miró miraron | miraba mirará | mirá mira mire | mirame mírame míreme | ?
molestar molestando molestado | molestás molestas molesta | molestes moleste | molesté molestaste molestó molestaron | molestaba molestará | molestá molesta moleste | molestame moléstame molésteme | lo
mostrar mostrando mostrado | mostrás muestras muestra | muestres muestre | mostré mostraste mostró mostraron | mostraba mostrará | mostrá muestra muestre | mostrame muéstrame muéstreme | le
mover moviendo movido | movés mueves mueve | muevas mueva | moví moviste movió movieron | movía moverá | mové mueve mueva | moveme muéveme muévame | ?
necesitar necesitando necesitado | necesitás necesitas necesita | necesites necesite | necesité necesitaste necesitó necesitaron | necesitaba necesitará | - | - | lo
ofrecer ofreciendo ofrecido | ofrecés ofreces ofrece | ofrezcas ofrezca | ofrecí ofreciste ofreció ofrecieron | ofrecía ofrecerá | ofrecé ofrece ofrezca | ofreceme ofréceme ofrézcame | le
olvidar olvidando olvidado | olvidás olvidas olvida | olvides olvide | olvidé olvidaste olvidó olvidaron | olvidaba olvidará | olvidá olvida olvide | olvidame olvídame olvídeme | ?
opinar opinando opinado | opinás opinas opina | opines opine | opiné opinaste opinó opinaron | opinaba opinará | opiná opina opine | opiname opíname opíneme | ?
pagar pagando pagado | pagás pagas paga | pagues pague | pagué pagaste pagó pagaron | pagaba pagará | pagá paga pague | pagame págame págueme | le
pasar pasando pasado | pasás pasas pasa | pases pase | pasé pasaste pasó pasaron | pasaba pasará | pasá pasa pase | pasame pásame páseme | le
pedir pidiendo pedido | pedís pides pide | pidas pida | pedí pediste pidió pidieron | pedía pedirá | pedí pide pida | pedime pídeme pídame | le
pensar pensando pensado | pensás piensas piensa | pienses piense | pensé pensaste pensó pensaron | pensaba pensará | pensá piensa piense | pensame piénsame piénseme | ?
perder perdiendo perdido | perdés pierdes pierde | pierdas pierda | perdí perdiste perdió perdieron | perdía perderá | perdé pierde pierda | perdeme piérdeme piérdame | ?
perdonar perdonando perdonado | perdonás perdonas perdona | perdones perdone | perdoné perdonaste perdonó perdonaron | perdonaba perdonará | perdoná perdona perdone | perdoname perdóname perdóneme | ?
permitir permitiendo permitido | permitís permites permite | permitas permita | permití permitiste permitió permitieron | permitía permitirá | permití permite permita | permitime permíteme permítame | le
poder pudiendo podido | podés puedes puede | puedas pueda | pude pudiste pudo pudieron | podía podrá | - | - | ?
poner poniendo puesto | ponés pones pone | pongas ponga | puse pusiste puso pusieron | ponía pondrá | poné pon ponga | poneme ponme póngame | ?
preferir prefiriendo preferido | preferís prefieres prefiere | prefieras prefiera | preferí preferiste prefirió prefirieron | prefería preferirá | - | - | ?
preguntar preguntando preguntado | preguntás preguntas pregunta | preguntes pregunte | pregunté preguntaste preguntó preguntaron | preguntaba preguntará | preguntá pregunta pregunte | preguntame pregúntame pregúnteme | le
preocupar preocupando preocupado | preocupás preocupas preocupa | preocupes preocupe | preocupé preocupaste preocupó preocuparon | preocupaba preocupará | preocupá preocupa preocupe | preocupame preocúpame preocúpeme | ?
preparar preparando preparado | preparás preparas prepara | prepares prepare | preparé preparaste preparó prepararon | preparaba preparará | prepará prepara prepare | preparame prepárame prepáreme | ?
presentar presentando presentado | presentás presentas presenta | presentes presente | presenté presentaste presentó presentaron | presentaba presentará | presentá presenta presente | presentame preséntame presénteme | le
probar probando probado | probás pruebas prueba | pruebes pruebe | probé probaste probó probaron | probaba probará | probá prueba pruebe | probame pruébame pruébeme | ?
proponer proponiendo propuesto | proponés propones propone | propongas proponga | propuse propusiste propuso propusieron | proponía propondrá | proponé propón proponga | proponeme proponme propóngame | le
publicar publicando publicado | publicás publicas publica | publiques publique | publiqué publicaste publicó publicaron | publicaba publicará | publicá publica publique | publicame publícame publíqueme | ?
quedar quedando quedado | quedás quedas queda | quedes quede | quedé quedaste quedó quedaron | quedaba quedará | quedá queda quede | quedame quédame quédeme | ?
querer queriendo querido | querés quieres quiere | quieras quiera | quise quisiste quiso quisieron | quería querrá | - | - | ?
recibir recibiendo recibido | recibís recibes recibe | recibas reciba | recibí recibiste recibió recibieron | recibía recibirá | recibí recibe reciba | recibime recíbeme recíbame | lo
recomendar recomendando recomendado | recomendás recomiendas recomienda | recomiendes recomiende | recomendé recomendaste recomendó recomendaron | recomendaba recomendará | recomendá recomienda recomiende | recomendame recomiéndame recomiéndeme | le
recordar recordando recordado | recordás recuerdas recuerda | recuerdes recuerde | recordé recordaste recordó recordaron | recordaba recordará | recordá recuerda recuerde | recordame recuérdame recuérdeme | le
reenviar reenviando reenviado | reenviás reenvías reenvía | reenvíes reenvíe | reenvié reenviaste reenvió reenviaron | reenviaba reenviará | reenviá reenvía reenvíe | reenviame reenvíame reenvíeme | le
registrar registrando registrado | registrás registras registra | registres registre | registré registraste registró registraron | registraba registrará | registrá registra registre | registrame regístrame regístreme | ?
reiniciar reiniciando reiniciado | reiniciás reinicias reinicia | reinicies reinicie | reinicié reiniciaste reinició reiniciaron | reiniciaba reiniciará | reiniciá reinicia reinicie | reiniciame reiníciame reinícieme | ?
repetir repitiendo repetido | repetís repites repite | repitas repita | repetí repetiste repitió repitieron | repetía repetirá | repetí repite repita | repetime repíteme repítame | le
resolver resolviendo resuelto | resolvés resuelves resuelve | resuelvas resuelva | resolví resolviste resolvió resolvieron | resolvía resolverá | resolvé resuelve resuelva | resolveme resuélveme resuélvame | ?
responder respondiendo respondido | respondés respondes responde | respondas responda | respondí respondiste respondió respondieron | respondía responderá | respondé responde responda | respondeme respóndeme respóndame | le
reunir reuniendo reunido | reunís reúnes reúne | reúnas reúna | reuní reuniste reunió reunieron | reunía reunirá | reuní reúne reúna | reunime reúneme reúname | ?
revisar revisando revisado | revisás revisas revisa | revises revise | revisé revisaste revisó revisaron | revisaba revisará | revisá revisa revise | revisame revísame revíseme | ?
saber sabiendo sabido | sabés sabes sabe | sepas sepa | supe supiste supo supieron | sabía sabrá | sabé sabe sepa | sabeme sábeme sépame | ?
sacar sacando sacado | sacás sacas saca | saques saque | saqué sacaste sacó sacaron | sacaba sacará | sacá saca saque | sacame sácame sáqueme | ?
salir saliendo salido | salís sales sale | salgas salga | salí saliste salió salieron | salía saldrá | salí sal salga | salime salme sálgame | ?
saludar saludando saludado | saludás saludas saluda | saludes salude | saludé saludaste saludó saludaron | saludaba saludará | saludá saluda salude | saludame salúdame salúdeme | lo
seguir siguiendo seguido | seguís sigues sigue | sigas siga | seguí seguiste siguió siguieron | seguía seguirá | seguí sigue siga | seguime sígueme sígame | ?
sentar sentando sentado | sentás sientas sienta | sientes siente | senté sentaste sentó sentaron | sentaba sentará | sentá sienta siente | sentame siéntame siénteme | ?
sentir sintiendo sentido | sentís sientes siente | sientas sienta | sentí sentiste sintió sintieron | sentía sentirá | sentí siente sienta | sentime siénteme siéntame | ?
ser siendo sido | sos eres es | seas sea | fui fuiste fue fueron | era será | sé sé sea | seme seme séame | ?
solicitar solicitando solicitado | solicitás solicitas solicita | solicites solicite | solicité solicitaste solicitó solicitaron | solicitaba solicitará | solicitá solicita solicite | solicitame solicítame solicíteme | le
subir subiendo subido | subís subes sube | subas suba | subí subiste subió subieron | subía subirá | subí sube suba | subime súbeme súbame | ?
sugerir sugiriendo sugerido | sugerís sugieres sugiere | sugieras sugiera | sugerí sugeriste sugirió sugirieron | sugería sugerirá | sugerí sugiere sugiera | sugerime sugiéreme sugiérame | le
sumar sumando sumado | sumás sumas suma | sumes sume | sumé sumaste sumó sumaron | sumaba sumará | sumá suma sume | sumame súmame súmeme | ?
tener teniendo tenido | tenés tienes tiene | tengas tenga | tuve tuviste tuvo tuvieron | tenía tendrá | tené ten tenga | teneme tenme téngame | ?
terminar terminando terminado | terminás terminas termina | termines termine | terminé terminaste terminó terminaron | terminaba terminará | terminá termina termine | terminame termíname termíneme | ?
tomar tomando tomado | tomás tomas toma | tomes tome | tomé tomaste tomó tomaron | tomaba tomará | tomá toma tome | tomame tómame tómeme | ?
trabajar trabajando trabajado | trabajás trabajas trabaja | trabajes trabaje | trabajé trabajaste trabajó trabajaron | trabajaba trabajará | trabajá trabaja trabaje | trabajame trabájame trabájeme | ?
traer trayendo traído | traés traes trae | traigas traiga | traje trajiste trajo trajeron | traía traerá | traé trae traiga | traeme tráeme tráigame | le
usar usando usado | usás usas usa | uses use | usé usaste usó usaron | usaba usará | usá usa use | usame úsame úseme | ?
utilizar utilizando utilizado | utilizás utilizas utiliza | utilices utilice | utilicé utilizaste utilizó utilizaron | utilizaba utilizará | utilizá utiliza utilice | utilizame utilízame utilíceme | ?
venir viniendo venido | venís vienes viene | vengas venga | vine viniste vino vinieron | venía vendrá | vení ven venga | venime venme véngame | ?
ver viendo visto | ves ves ve | veas vea | vi viste vio vieron | veía verá | ve ve vea | veme veme véame | lo
verificar verificando verificado | verificás verificas verifica | verifiques verifique | verifiqué verificaste verificó verificaron | verificaba verificará | verificá verifica verifique | verificame verifícame verifíqueme | ?
vivir viviendo vivido | vivís vives vive | vivas viva | viví viviste vivió vivieron | vivía vivirá | viví vive viva | vivime víveme vívame | ?
volver volviendo vuelto | volvés vuelves vuelve | vuelvas vuelva | volví volviste volvió volvieron | volvía volverá | volvé vuelve vuelva | volveme vuélveme vuélvame | ?
