// The class that a first visit shows. Each team has a different story to tell.
import ./course { Course }
import ./cutting
import ./marks { Mark }
import ./paste
import ./sheet
import ./team { Team }

const friendly_pair = """
  Rater,Amara,Ben,Chloe,Dev,Elif
  Amara,,8,10,8,9
  Ben,6,,6,10,5
  Chloe,5,3,,3,4
  Dev,6,10,7,,6
  Elif,8,6,9,5,
  """

const grudge = """
  Rater,Farid,Grace,Hugo,Isla,Jun
  Farid,8,8,7,8,7
  Grace,7,7,7,7,6
  Hugo,9,1,10,9,8
  Isla,5,6,5,5,5
  Jun,9,10,9,9,8
  """

const free_rider = """
  Rater,Kofi,Lena,Mateo,Nia
  Kofi,,45,10,45
  Lena,9,,2,8
  Nia,4,4,1,
  """

const all_equal = """
  Rater,Omar,Priya,Quinn,Rosa
  Omar,,7,7,7
  Priya,7,,7,7
  Rosa,7,7,7,
  """

pub const example_course: Course = examples()

fn examples() -> Course {
  var course = Course { teams: [] }
  _ = course.add(example("Solar Kiln", 68, friendly_pair))
  _ = course.add(example("Tide Tables", 74, grudge))
  _ = course.add(example("Night Bus", 62, free_rider))
  _ = course.add(example("Seed Bank", 71.5, all_equal))
  course
}

fn example(name: Str, mark: Mark, text: Str) -> Team {
  pasted = paste.read(cutting.grid_cells(text), sheet.both_edges) catch _ {
    panic("an example reads")
  }

  var team = Team(name, mark, pasted.members else panic("an example has names"), pasted.grid)
  team.is_example = true
  team
}
