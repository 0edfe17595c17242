// What goes with a person, a project or a workshop when it's removed. What stops a project or a
// workshop from being removed is in rules.stet.
part of state

// A student's extensions, plan and solo work go with them, and their groups keep the rest. This
// fails if any of that solo work is in, and the change then has to fail too.
pub fn State.remove_person(edit self, id: Str) {
  @people.remove(id)
  _ = @extensions.remove_range(:under(id))
  _ = @plans.remove_range(:under(id))
  for (key, work) in @work.all_with_key(it => it.student, id).to_list() {
    match StudentIds.of(work.students.filter(student => @people.has(student))) {
      some(students) => @work.put(key, Work { ..work, students })
      none if work.handed_in is none => @work.remove(key)
      none => fail error.conflict(
        "that student is alone on work that's in, so a tutor has to delete that work first"
      )
    }
  }
}

// Its plan entries go with it, since refusing because of a plan would tell the tutor that there is
// one. Its extensions stay, and its title is saved for them. This fails if there's no such project.
pub fn State.remove_project(edit self, id: Str) {
  title = error.found(@projects.get(id)).title
  @projects.remove(id)
  @deleted_projects.insert(id, DeletedProject { title })
  for key in @plans.all_with_key(it => it.project, id).keys() { @plans.remove(key) }
}

// Its closures go with it.
pub fn State.remove_workshop(edit self, id: Str) {
  @workshops.remove(id)
  _ = @closures.remove_range(:under(id))
}
