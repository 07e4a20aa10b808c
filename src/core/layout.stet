// The machine's address space, as the studio lays it out.
//
//   0x1000_0000  the plugin's code, 16 MiB. What the plugin doesn't fill reads as `trap`
//   0x1fff_0000  a guard strip, 64 KiB
//   0x2000_0000  the plugin's data, 16 MiB
//   0x2100_0000  a guard strip, 64 KiB
//   0x4000_0000  the studio's open drawing
//
// A plugin's region for stores is its data and the two guard strips. The strips hold nothing, and
// are wider than any store's offset. So a store is safe whenever its base register points into the
// data, and neighboring stores can share one mask.
pub module

pub const bundle_size = 32

pub const code_start = 0x1000_0000
pub const code_space = 1 << 24

// The last bundle is always left as traps, so that no plugin can run off the end of its space.
pub const max_code_size = code_space - bundle_size

pub const data_start = 0x2000_0000
pub const data_size = 1 << 24
pub const guard_size = 1 << 16

pub const drawing_start = 0x4000_0000

// `(address & data_mask) | data_start` is always in the data.
pub const data_mask = data_size - 1

// `(address & entry_mask) | code_start` is always an entry: the start of a bundle in the code
// space.
pub const entry_mask = code_space - bundle_size

pub fn is_entry(address: u32) -> Bool {
  code_start <= address < code_start + code_space and address % bundle_size == 0
}
