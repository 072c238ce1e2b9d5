// What the union and its project are called.
import calls { Edit }
import server/backend { User }
import ../share/entries { Words }
import ./access
import ./state { State }

pub data Project { name: Words, union: Words }

fn saved(db: State) -> Project { Project { name: db.project_name, union: db.union_name } }

export query get(_user: User, db: State) -> Project { saved(db) }

export mutation rename(user: User, edit db: State, change: Edit<Project>) -> Project {
  access.permit(user, :name_project)
  named = change.over(saved(db))
  db.project_name = named.name
  db.union_name = named.union
  named
}
