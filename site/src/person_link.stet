// A name in a table, which opens that person's details.
import avatar { Avatar }

pub view PersonLink(id: Str, name: Str, note: Str) {
  <div class="person">
    <Avatar name={name}/>
    <div>
      <a href="/people/{id}"><strong>{name}</strong></a>
      if not note.is_empty() { <small class="muted">{note}</small> }
    </div>
  </div>
}
