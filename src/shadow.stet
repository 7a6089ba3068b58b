// Shadow paging, which needs no log. A page table says where each page is in the data file. A
// commit writes the changed pages to unused places, and then a new table to the spare one of two
// files. The transaction has committed once that table is whole.
import bytes { Bytes }
import ./drive { Damaged, Drive }
import ./envelope
import ./event { StoreFile }
import ./page
import ./pool { Pool }

data Table { version: Int, places: Map<page.Number, Size> }

Table is Bytes { is_saved = true }

pub type Shadow { table: Table, current: StoreFile, spare: StoreFile }
  claim (@current, @spare) is (:table_a, :table_b) | (:table_b, :table_a)

// What table-a holds in a new store.
pub fn first_table() -> List<u8> { encode(Table { version: 0, places: Map() }) }

fn encode(table: Table) -> List<u8> { envelope.wrap(0, bytes.encode(table)) }

// Returns none unless the file has a whole table.
fn load(drive: Drive, current: StoreFile, spare: StoreFile) -> Shadow? {
  proved require (current, spare) is (:table_a, :table_b) | (:table_b, :table_a)

  contents = try envelope.read(drive, current, 0)
  table = bytes.try_decode<Table>(contents)
    else fail Damaged { problem: "{current.file_name} is corrupt" }
  Shadow { table, current, spare }
}

// Takes the newest whole table. No page has to be read or written, as none that it names has
// changed.
pub fn recover(edit drive: Drive) -> Shadow {
  shadow = match (load(drive, :table_a, :table_b), load(drive, :table_b, :table_a)) {
    (some(a), some(b)) => if a.table.version > b.table.version { a } else { b }
    (some(only), none) | (none, some(only)) => only
    (none, none) => fail Damaged { problem: "neither page table is whole" }
  }

  drive.note(:chose_table(shadow.current, shadow.table.version))
  if drive.size(shadow.spare) > 0 { drive.empty(shadow.spare) }
  shadow
}

pub fn Shadow.page_numbers(self) -> List<page.Number> { @table.places.keys().sorted() }

pub fn Shadow.read_page(self, edit drive: Drive, number: page.Number) -> page.Image {
  place = @table.places.get(number) else return []
  drive.read_page(number, place) else fail Damaged { problem: "page {number} is missing" }
}

// The first `count` places that the table doesn't name.
fn unused_places(table: Table, count: Size) -> List<Size> {
  // No committed page is overwritten, and no two new ones share a place.
  claim result.size == count
  claim every place in result { not table.places.values().has(place) }
  claim every i in 1..result.size { result[i - 1] < result[i] }

  used = Set.of(table.places.values())
  var unused = List<Size>(), place: Size = 0
  while unused.size < count {
    if not used.has(place) { unused.push(place) }
    place += 1
  }

  unused
}

// Whether the pool's image of the page has been written at the place that the table gives for it.
spec fn is_placed(table: Table, number: page.Number, pool: Pool) -> Bool {
  any Drive.write_page(_, written, place, image, _) returned _ {
    written == number
      and table.places.get(number) == place
      and pool.frames.get(number)?.image == image
  }
}

// Commits those pages of the pool.
pub fn Shadow.commit(edit self, edit drive: Drive, pool: Pool, numbers: [page.Number]) {
  // The pages are synced before the table that names them is written, and then that is synced.
  claim before Drive.write_page(_, _, _, _, _) { Drive.sync(_, :data) never called }
  claim before Drive.write(_, _, _, _, write) {
    write is not :page_table or Drive.sync(_, :data) returned _
  }

  claim if succeeds {
    after Drive.write(_, file, _, _, _) returned _ { Drive.sync(_, file) returned _ }
  }

  // No committed page is overwritten, and the old table goes only once the new one is saved.
  claim before Drive.empty(_, file) { file == old @current and save_table returned _ }
  claim before Drive.write_page(_, _, place, _, _) { not (old @table).places.values().has(place) }

  // No two of the new pages share a place.
  claim before Drive.write_page(_, _, place, _, _) {
    every Drive.write_page(_, _, earlier, _, _) returned _ { earlier < place }
  }

  // The table that's written names each of the pages where it was put, and moves no other.
  claim if succeeds {
    any save_table(_, file, table) returned _ {
      file == old @spare and file == @current and identical(table, @table)
    }
  }

  claim if succeeds {
    @table.version > old @table.version
      and every number in numbers { is_placed(@table, number, pool) }
      and every number: page.Number {
        numbers.has(number) or @table.places.get(number) == (old @table).places.get(number)
      }
  }

  places = unused_places(@table, numbers.size)
  for index, place in places {
    invariant every Drive.write_page(_, _, earlier, _, _) returned _ {
      index > 0 and earlier <= places[index - 1]
    }

    invariant every Drive.write(_, file, _, _, _) returned _ { file is :data }
    invariant every done in numbers[..index] { is_placed(@table, done, pool) }
    invariant every other: page.Number {
      numbers.has(other) or @table.places.get(other) == (old @table).places.get(other)
    }

    number = numbers[index]
    drive.write_page(number, place, pool.frames[number].image, :shadow)
    @table.places[number] = place
  }

  drive.sync(:data)
  @table.version += 1
  save_table(edit drive, @spare, @table)
  (@current, @spare) = (@spare, @current)

  // If the old table stayed, later damage to the new one would quietly take this commit back.
  drive.empty(@spare)
}

fn save_table(edit drive: Drive, file: StoreFile, table: Table) {
  claim if succeeds {
    any Drive.write(_, written, at, contents, _) returned _ {
      written == file and at == 0 and contents == encode(table)
    }
  }

  drive.write(file, 0, encode(table), :page_table)
  drive.sync(file)
}
