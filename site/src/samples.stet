// Messages to try the page with. The first is what a new visitor sees.

pub table Sample | title: Str                       | text: Str {
  mixed          | "A message that mixes all three" | mixed_text
  proposal       | "A formal proposal"              | proposal_text
  support        | "Instructions, with code"        | support_text
}

const mixed_text = """
  Hola, Ximena:

  Ya te mandé las pruebas de tu tienda. Cuando puedas, miralas y avisame si querés cambiar algo. Si tienes dudas, escribime o llámeme.

  Me dijiste «fijate si podés apurarlo», así que corré `npm run demo` y contámelo todo. ¿Puede reunirse el jueves?

  ¡Cuento con vos!
  """

const proposal_text = """
  Estimada ingeniera Paz:

  Le envío la propuesta que usted nos pidió. Revísela con su equipo y díganos qué le parece.

  No se preocupe por los plazos: el presupuesto tiene validez hasta marzo. Si necesita más detalles, escríbanos.

  Será un gusto trabajar con usted.
  """

const support_text = """
  > ¿Me puedes decir cómo lo instalo?

  ¡Claro! Descargalo de https://coop.example/tu-tienda, abrilo y ejecutá esto:

  ```
  tienda instalar --usuario vos
  ```

  Si ves "No tienes permiso", no te preocupes: pedíselo a Lucas y deployá de nuevo. Después te llamo.
  """
