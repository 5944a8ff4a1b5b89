// The library's key faces, which animators ask for by name.
import ./face { Pose, step }
import ./library { FaceId }
import ./stock

pub table Expression | label: Str   | jaw: Int | lip_width: Int | lip_curl: Int | brow_lift: Int {
  calm               | "Calm"       | 0        | 180            | 5             | 0
  pleased            | "Pleased"    | 0        | 205            | 30            | 10
  grinning           | "Grinning"   | 32       | 222            | 32            | 10
  overjoyed          | "Overjoyed"  | 82       | 220            | 32            | 30
  sly                | "Sly"        | 0        | 215            | 30            | -21
  curious            | "Curious"    | 24       | 148            | 8             | 22
  astonished         | "Astonished" | 84       | 156            | 2             | 31
  worried            | "Worried"    | 14       | 190            | -20           | 20
  glum               | "Glum"       | 0        | 195            | -32           | 18
  wailing            | "Wailing"    | 84       | 218            | -32           | 30
  sulky              | "Sulky"      | 0        | 165            | -30           | -14
  furious            | "Furious"    | 68       | 220            | -32           | -21
}

const key_faces: List<FaceId> = Expression.all.map(expression => key_face(expression))

pub fn Expression.face(self) -> FaceId { key_faces[Int(self)] }

pub fn expression_of(id: Int) -> Expression? { Expression.all.first_where(it => it.face() == id) }

// A face's name if it has one, and otherwise its code.
pub fn name_of(id: Int) -> Text {
  if expression_of(id) is some(expression) { expression.label } else { library.code(id) }
}

// Key faces are all at hand when the page is first opened, and any two of them can share a shot.
fn key_face(expression: Expression) -> FaceId {
  ideal = Pose {
    jaw: expression.jaw,
    lip_width: expression.lip_width,
    lip_curl: expression.lip_curl,
    brow_lift: expression.brow_lift,
    brow_tilt: library.natural_tilt(expression.lip_curl, expression.brow_lift),
  }

  opening = stock.opening_stock()
  usable = library.faces.filter(face => {
    face.batch is :peach | :apricot | :honey
      and not opening.is_out(face.id)
      and face.pose.mouth() == ideal.mouth()
  })

  usable.min_by(face => step(face.pose, ideal))?.id else panic("the library has every mouth")
}
