// Where the browser keeps the shelf and the earlier pictures.
import page
import ./rules/numbered { Numbered }

// Unlike :local, this area outlasts a browser that's killed, which would hand a number out again.
pub const area = page.StorageArea.unsent

pub fn read_list(prefix: Str) -> List<Numbered> {
  Storage.keys(area).filter_map(key => Numbered {
    number: try numbered.number_in(key, prefix),
    text: try Storage.get(area, key),
  })
}
