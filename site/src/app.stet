import ./expressions { Expression }
import ./library
import ./puppet { Lighting, Puppet }

view Page() {
  <Lighting/>
  <main style.display="grid" style.grid-template-columns="repeat(6, 1fr)">
    for expression in Expression.all {
      face = library.faces[expression.face()]
      <figure>
        <Puppet pose={face.pose} batch={face.batch}/>
        <figcaption>
          "{expression.label} {library.code(face.id)} {face.pose.mouth().label}"
        </figcaption>
      </figure>
    }
  </main>
}
