// The real main, on what earlier releases remembered.
import codec
import server/scenarios { CommandResult, remove_file, write_file }
import ../support/scene {
  build_with_steps, expect_restart_to_run_nothing, list_steps, pdf, run_once, save, tools_run,
  with_thesis,
}

with scenarios

// It saved this for a thesis that writes values.tex and reads it.
const while_writing = """
  Lw4AJnH4ZWCdsgGR3EL8/6KFgIRNg3uc5jbcURx2ozCCODEhm4SQKX48lEkI8mRKdmFsdWVzLnRleIL5rLW1WCDqCJBpenev
  Ci4FTMzsWHyKQv61zzjneMbG4qlr+5RcC0RtYWRlSnRoZXNpcy5hdXiC+ay1tVgg47DEQpj8HBSa+/TImW+5JCeuQeRkm5NM
  pJWZG3hSuFVAYINZfPfdbvpiSnZhbHVlcy50ZXhKdGhlc2lzLmF1eIL5rLW1WCDqCJBpenevCi4FTMzsWHyKQv61zzjneMbG
  4qlr+5RcC0RtYWRlgi6ekOVmSnRoZXNpcy50ZXhYIAF1ahdMTD8s1iDqlCakX9PJr5c+k9ifA0yZnaMnEk2iSnZhbHVlcy50
  ZXhYIOoIkGl6d68KLgVMzOxYfIpC/rXPOOd4xsbiqWv7lFwLSnRoZXNpcy5hdXhYIOOwxEKY/BwUmvv0yJlvuSQnrkHkZJuT
  TKSVmRt4UrhVYUhyZWZzLmJpYkZ0aGVzaXNIcGRmbGF0ZXg=
  """

// And this once the thesis only read it. The build still has the file, and its PDF says "made".
const with_leftover = """
  nazhWet+piRz6OKlcg0VDM1kUlmgI6sHbNsK1LIh9WiCODEhm4SQKX48lEkI8mRKdmFsdWVzLnRleIL5rLW1WCDqCJBpenev
  Ci4FTMzsWHyKQv61zzjneMbG4qlr+5RcC0RtYWRlSnRoZXNpcy5hdXiC+ay1tVgg47DEQpj8HBSa+/TImW+5JCeuQeRkm5NM
  pJWZG3hSuFVAYINZfPfdbvphSnRoZXNpcy5hdXiC+ay1tVgg6giQaXp3rwouBUzM7Fh8ikL+tc8453jGxuKpa/uUXAtEbWFk
  ZYIunpDlZkp0aGVzaXMudGV4WCCSz+IjxP9TD7BoNlh0C5WrZA1Hg6IKQAw6MPu5Wim15kp2YWx1ZXMudGV4WCDqCJBpenev
  Ci4FTMzsWHyKQv61zzjneMbG4qlr+5RcC0p0aGVzaXMuYXV4WCDjsMRCmPwcFJr79MiZb7kkJ65B5GSbk0yklZkbeFK4VWFI
  cmVmcy5iaWJGdGhlc2lzSHBkZmxhdGV4
  """

// A later release saved this with a note that says "New", and a PDF with her figure that says
// "Old".
const with_note = """
  W0SEOVU0d7umenvJzjSJan8YaouSnEMtwj0skfElNrmEODF1RyGbNuGHkCl+PJRJwpDUnenfCPJkRmYubGFzdIM6MPmstbUA
  WCAY/dVJsu02esDHTL7BIUZEcoUVsw7by3jn0yJ1enyDWUNOZXdKdGhlc2lzLmF1eIM6MPmstbUAWCDjsMRCmPwcFJr79MiZ
  b7kkJ65B5GSbk0yklZkbeFK4VUBgg1l8991u+mJGZi5sYXN0SnRoZXNpcy5hdXiDOjD5rLW1AFggvKlxYPThIR/mWTONCpcF
  p9/4qj6i4b4cwZWBAKM5YsJDT2xkgi6ekOVqSnRoZXNpcy50ZXhYIGQGoz2K0bOsapWCTORphh9BAnk7fJOdIquD1V1sw7p7
  RWYucGRmWCC8qXFg9OEhH+ZZM40KlwWn3/iqPqLhvhzBlYEAozliwkp0aGVzaXMuYXV4WCDjsMRCmPwcFJr79MiZb7kkJ65B
  5GSbk0yklZkbeFK4VUZmLmxhc3RYIBj91Umy7TZ6wMdMvsEhRkRyhRWzDtvLeOfTInV6fINZRWYuZXBzWCAY/dVJsu02esDH
  TL7BIUZEcoUVsw7by3jn0yJ1enyDWWJGZi5sYXN0RWYuZXBzYGJGZi5sYXN0WCC8qXFg9OEhH+ZZM40KlwWn3/iqPqLhvhzB
  lYEAozliwmBGdGhlc2lzAEhwZGZsYXRleGA=
  """

// The release before the code was tidied saved this, for a thesis with a converted figure, a step
// and a bibliography.
const before_tidying = """
  GDxsMW7+BX6vqQcgAf1KS20ITUEaHAotmLWRFAVhf9uEODEhm1ytNuGGkCl+PJRJ1J3p3wjyZkVmLnBkZoM6MPmstbUAWCC8
  qXFg9OEhH+ZZM40KlwWn3/iqPqLhvhzBlYEAozliwkNPbGRKdGhlc2lzLmF1eIM6MPmstbUAWCDvsjyBzLJrPZMBkhFVYT4f
  GHneKWU6yghrwaQyJgzbVlghXGNpdGF0aW9ue2NveGV0ZXJ9ClxiaWJkYXRhe3JlZnN9SnRoZXNpcy5iYmyDOjD5rLW1AFgg
  jw7ctbdNhThXLvoLkpblRWkuAtdy/v3W7cb7Ubk32BVMY294ZXRlcjoxOTYxYsD/pGRIcmVmcy5iaWJYIKSPgzrprKymBYMm
  dhsnebu1NMFPb5KswTKhRaJubYX2SnRoZXNpcy5hdXhYIJ+Y9sF3LcEvkO4R6gfPVQQkAqOn0X5C95NlHThWn0NShll8EKFG
  3Pfdbvo6/mFKdGhlc2lzLmF1eGVKdGhlc2lzLmF1eEp0aGVzaXMudGV4RWYucGRmRXYudGV4SnRoZXNpcy5iYmxhRWYucGRm
  gzow+ay1tQBYIEAiL8jW6xEe6l+6KvDmTruBsY4Ryh2jejtdjiLqZp8cWBxUaXRsZQpPbGQKVmFsdWUKY294ZXRlcjoxOTYx
  gi6ekOVySnRoZXNpcy50ZXhYIANlkhOa/X0lmxEpldpfZOReDpacRuDzO5cx2OhA+P1NRWYucGRmWCC8qXFg9OEhH+ZZM40K
  lwWn3/iqPqLhvhzBlYEAozliwkp0aGVzaXMuYXV4WCDvsjyBzLJrPZMBkhFVYT4fGHneKWU6yghrwaQyJgzbVkp0aGVzaXMu
  YmJsWCCPDty1t02FOFcu+guSluVFaS4C13L+/dbtxvtRuTfYFUV2LnRleFggjjeVPSPayl/wG4KCwz9OCiFS8dGIX5TAZBhh
  fj7h0k5Fdi5kYXRYII43lT0j2spf8BuCgsM/TgohUvHRiF+UwGQYYX4+4dJOTHRoZXNpcy5zdGVwc1gg5iVmjnfeWZ+JLgPE
  n0xynN7utM7E+vLAXyyNwmafrk9IcmVmcy5iaWJYIKSPgzrprKymBYMmdhsnebu1NMFPb5KswTKhRaJubYX2RWYuZXBzWCC8
  qXFg9OEhH+ZZM40KlwWn3/iqPqLhvhzBlYEAozliwmRFdi5kYXRMdGhlc2lzLnN0ZXBzSHJlZnMuYmliRWYuZXBzZEVmLnBk
  ZlggvKlxYPThIR/mWTONCpcFp9/4qj6i4b4cwZWBAKM5YsJKdGhlc2lzLmF1eFgg77I8gcyyaz2TAZIRVWE+Hxh53illOsoI
  a8GkMiYM21ZgYkV2LnRleIJ8U7F7gzow+ay1tQBYII43lT0j2spf8BuCgsM/TgohUvHRiF+UwGQYYX4+4dJORVZhbHVlhC6e
  3L/r2d3kYkV2LmRhdFggjjeVPSPayl/wG4KCwz9OCiFS8dGIX5TAZBhhfj7h0k7gTmNwIHYuZGF0IHYudGV4YUV2LnRleEZ0
  aGVzaXNIcGRmbGF0ZXgAYA==
  """

fn remember(saved: Str) {
  contents = codec.from_base64(saved.replace("\n", "")) else panic("it's base64")
  write_file(".settle/thesis/settled", contents)
}

test "a sound build of the first release's is typeset again once, from its helpers" {
  with_thesis(`\write{values.tex=made} \input{values.tex}`, () => {
    remember(while_writing)
    expect run_once().exit_code == 0 and tools_run() == "pdflatex"
    expect_restart_to_run_nothing()
    expect pdf() == "made"
  })
}

test "a build that the first release made from a leftover isn't called up to date" {
  with_thesis(`\input{values.tex}`, () => {
    remember(with_leftover)
    expect run_once().exit_code == 1 and pdf() is none
  })
}

test "an old build whose converter's note has outlasted its figure isn't called up to date" {
  with_thesis(`\convert{f} \input{f.pdf}`, () => {
    remove_file("refs.bib")
    save("f.eps", "New")
    for name in ["f.pdf", "f.last"] { save(name, "Old") }
    remember(with_note)
    expect run_once().exit_code == 0 and pdf() == "New"
    expect_restart_to_run_nothing()
  })
}

test "a build that was remembered before the code was tidied is trusted, and gone on from" {
  thesis = `Title \copyifmissing{f.pdf=f.eps} \input{f.pdf} \input{v.tex}`
  with_thesis(thesis + ` \cite{coxeter} \bibliography{refs}`, () => {
    save("f.eps", "Old")
    save("v.dat", "Value")
    list_steps(["v.tex : v.dat : cp v.dat v.tex"])
    remember(before_tidying)
    expect run_once("--shell sh") == CommandResult { stdout: "thesis.pdf is up to date.\n" }
    expect tools_run() == ""
    save("f.eps", "New")
    expect build_with_steps() == "pdflatex pdflatex" and pdf() == "Title New Value coxeter:1961"
  })
}
