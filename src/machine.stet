// The processors that distributions build for.
import ./region { WordSize }

// `code` is the header's e_machine, and `copy_relocation` is the number of the machine's R_*_COPY.
pub table Machine | code: u16 | title: Str  | copy_relocation: u32 {
  sparc           | 2         | "SPARC"     | 19
  i386            | 3         | "i386"      | 5
  m68k            | 4         | "m68k"      | 19
  mips            | 8         | "MIPS"      | 126
  parisc          | 15        | "PA-RISC"   | 128
  sparc32plus     | 18        | "SPARC32+"  | 19
  powerpc         | 20        | "PowerPC"   | 19
  powerpc64       | 21        | "PowerPC64" | 19
  s390            | 22        | "S/390"     | 9
  arm             | 40        | "ARM"       | 20
  superh          | 42        | "SuperH"    | 162
  sparc64         | 43        | "SPARC64"   | 19
  ia64            | 50        | "IA-64"     | 132
  x86_64          | 62        | "x86-64"    | 5
  aarch64         | 183       | "AArch64"   | 1024
  riscv           | 243       | "RISC-V"    | 4
  loongarch       | 258       | "LoongArch" | 4
  alpha           | 0x9026    | "Alpha"     | 24
}

pub fn Machine.from_code(code: u16) -> Machine? {
  for machine in Machine.all {
    if machine.code == code { return machine }
  }

  none
}

// A 32-bit file has only a byte for the number, so AArch64 has R_AARCH64_P32_COPY for those.
pub fn Machine.is_copy(self, relocation: u32, word_size: WordSize) -> Bool {
  relocation == if self is :aarch64 and word_size is :bits32 { 180 } else { @copy_relocation }
}
