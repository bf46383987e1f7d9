// The numbers that the ELF specification and its GNU extensions assign, under their usual names.

// File types
pub const et_rel = 1
pub const et_exec = 2
pub const et_dyn = 3
pub const et_core = 4

// Segment types
pub const pt_load = 1
pub const pt_dynamic = 2

// Section types
pub const sht_strtab = 3
pub const sht_hash = 5
pub const sht_dynamic = 6
pub const sht_dynsym = 11
pub const sht_gnu_verdef = 0x6ffffffd
pub const sht_gnu_verneed = 0x6ffffffe

// Special section indexes
pub const shn_undef = 0
pub const shn_abs = 0xfff1
pub const shn_xindex = 0xffff

// Symbol bindings and visibilities
pub const stb_local = 0
pub const stb_global = 1
pub const stb_weak = 2
pub const stv_default = 0
pub const stv_internal = 1
pub const stv_hidden = 2

// The parts of a symbol's version field, and the highest index that means "no version"
pub const versym_index = 0x7fff
pub const versym_hidden = 0x8000
pub const ver_ndx_global = 1

// Flags of a version definition
pub const ver_flg_base = 1

// Tags in the dynamic section
pub const dt_null = 0
pub const dt_needed = 1
pub const dt_pltrelsz = 2
pub const dt_hash = 4
pub const dt_strtab = 5
pub const dt_symtab = 6
pub const dt_rela = 7
pub const dt_relasz = 8
pub const dt_strsz = 10
pub const dt_syment = 11
pub const dt_soname = 14
pub const dt_rpath = 15
pub const dt_rel = 17
pub const dt_relsz = 18
pub const dt_pltrel = 20
pub const dt_jmprel = 23
pub const dt_runpath = 29
pub const dt_gnu_hash = 0x6ffffef5
pub const dt_config = 0x6ffffefa
pub const dt_depaudit = 0x6ffffefb
pub const dt_audit = 0x6ffffefc
pub const dt_versym = 0x6ffffff0
pub const dt_verdef = 0x6ffffffc
pub const dt_verneed = 0x6ffffffe
pub const dt_mips_iversion = 0x70000004
pub const dt_mips_symtabno = 0x70000011
pub const dt_auxiliary = 0x7ffffffd
pub const dt_used = 0x7ffffffe
pub const dt_filter = 0x7fffffff
