// The processors that distributions build for. `code` is the header's e_machine.
pub table Machine | code: u16 | title: Str {
  sparc           | 2         | "SPARC"
  i386            | 3         | "i386"
  m68k            | 4         | "m68k"
  mips            | 8         | "MIPS"
  parisc          | 15        | "PA-RISC"
  sparc32plus     | 18        | "SPARC32+"
  powerpc         | 20        | "PowerPC"
  powerpc64       | 21        | "PowerPC64"
  s390            | 22        | "S/390"
  arm             | 40        | "ARM"
  superh          | 42        | "SuperH"
  sparc64         | 43        | "SPARC64"
  ia64            | 50        | "IA-64"
  x86_64          | 62        | "x86-64"
  aarch64         | 183       | "AArch64"
  riscv           | 243       | "RISC-V"
  loongarch       | 258       | "LoongArch"
  alpha           | 0x9026    | "Alpha"
}

pub fn Machine.from_code(code: u16) -> Machine? {
  for machine in Machine.all {
    if machine.code == code { return machine }
  }

  none
}
