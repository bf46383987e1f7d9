// The numbers that the ELF specification and its GNU extensions assign, under their usual names.

// File types
pub const et_exec = 2
pub const et_dyn = 3

// Segment types
pub const pt_load = 1
pub const pt_dynamic = 2

// Section types
pub const sht_strtab = 3
pub const sht_dynamic = 6

// Tags in the dynamic section
pub const dt_null = 0
pub const dt_needed = 1
pub const dt_strtab = 5
pub const dt_strsz = 10
pub const dt_soname = 14
pub const dt_rpath = 15
pub const dt_runpath = 29
