import system { FakeDisk }
import unix { FakeProcess }
import ./fresh { new_store }
import ./policy { shadow_pages, undo_log }

with Fs, Disk, FileInfo, FileControl = FakeDisk.new(), Process = FakeProcess.new()

fn store_with_corrupt_page() {
  new_store(undo_log)
  Fs.files["store/data"] = List.filled(4096, u8(1))
}

test "a page that can't be read without a part of recovery leaves no records" {
  store_with_corrupt_page()
  without = each(Omission.all)
  expect for_comparison("store", 1, without).records is none
  expect for_sweep("store", 1, without) is none
}

test "a page that can't be read after a full recovery fails a comparison, but not a sweep" {
  store_with_corrupt_page()
  expect for_comparison("store", 1, without: none) fails Damaged { problem: "page 0 is corrupt" }
  expect for_sweep("store", 1, without: none) is none
}

test "damage that stops the recovery itself fails a comparison, but not a sweep" {
  new_store(shadow_pages)
  Fs.files["store/table-a"] = []
  without = each(none, some(Omission.undo))
  expect for_comparison("store", 1, without) fails Damaged {
    problem: "neither page table is whole",
  }

  expect for_sweep("store", 1, without) is none
}
