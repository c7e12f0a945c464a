// The things that stand on tiles. sprite.stet has the key to the letters.
import ./sprite { from_above, from_the_side }

pub const oak = from_the_side("""
  ...LLLL...
  .LLiiillL.
  .LiiillllL
  LliillillL
  LlllllllLL
  LLlillllLL
  .LLlllLLL.
  ..LLWWLL..
  ....Ww....
  ..ggWWgg..
  ...gggg...
  """)

pub const pine = from_the_side("""
  ....L....
  ...LiL...
  ...ilL...
  ..LillL..
  ..iilLL..
  .LLlllLL.
  .LiilllL.
  LillllLLL
  LLLLWLLLL
  .gggWggg.
  ..ggggg..
  """)

pub const cottage = from_the_side("""
  ........SS..
  ..RRRRRRSS..
  .RrrrrrrrrR.
  RrrRrrRrrRrR
  RrrrrrrrrrrR
  RRRRRRRRRRRR
  .WppppppppW.
  .WpyypWWppW.
  .WpyypWwppW.
  .WppppWwppW.
  gSSSSSddSSSg
  .gggggddggg.
  """)

pub const barn = from_the_side("""
  ....RRRR....
  ..RRrrrrRR..
  .RrrrRRrrrR.
  RrrRRwwRRrrR
  RRRwwyywwRRR
  .WwwwwwwwwW.
  .WwppppppwW.
  .WwpWWWWpwW.
  .WwpWWWWpwW.
  gWWpWyyWpWWg
  .gggddddggg.
  """)

pub const tower = from_the_side("""
  St.St.St
  SttttttS
  SSSSSSSS
  .StsssS.
  .StyysS.
  .StyysS.
  .StsssS.
  .SssSsS.
  .StWWsS.
  .StWWsS.
  gSSWWSSg
  .gggggg.
  """)

pub const windmill = from_the_side("""
  hh........hh
  hhW......Whh
  .hhW.RR.Whh.
  ..hhWrrWhh..
  ...RrWWrR...
  ...RRWWRR...
  ..hhWppWhh..
  .hhWppppWhh.
  hhWWppppWWhh
  hh.WpWWpW.hh
  ...WpWwpW...
  ..gSSddSSg..
  """)

pub const well = from_the_side("""
  ..RRRR..
  .RrrrrR.
  RRRRRRRR
  .W..o.W.
  .W..w.W.
  .tttttt.
  .tbbbbt.
  .SsSssS.
  gSSSSSSg
  .gggggg.
  """)

pub const tent = from_the_side("""
  ....R.......
  ...RrR......
  ..RrrrR.....
  .RrrorrR..y.
  RrrooorrR.xy
  RrrooorrRWxW
  ggggggggg.g.
  """)

pub const sheep = from_the_side("""
  .hhhh.......
  hhhhoo......
  thhhoo......
  .tttt.......
  gogog.......
  .......hhhh.
  ......oohhhh
  ......oohhht
  .......tttt.
  .......gogog
  """)

pub const mushrooms = from_the_side("""
  .xxx.....
  xhxxx....
  xxxhx....
  ..p...xx.
  .gpg.xhxx
  ......pp.
  .....gppg
  """)

pub const standing_stones = from_the_side("""
  .tttttttt.
  .SssssssS.
  ..tS..tS..
  ..tS..tS..
  ..sS..sS..
  ..sS..sS..
  .gSSggSSg.
  ..gg..gg..
  """)

pub const scarecrow = from_the_side("""
  ...WW...
  ..WWWW..
  ...pp...
  wRRrrRRw
  ..RrrR..
  ..RrrR..
  ...WW...
  ...WW...
  """)

pub const lighthouse = from_the_side("""
  ...xx...
  ..xxxx..
  y.oyyo.y
  ..oyyo..
  .oooooo.
  ..hhht..
  ..xxxx..
  ..xxxx..
  .hhhhht.
  .hhWWht.
  .xxWWxx.
  SSSSSSSS
  """)

pub const sailboat = from_the_side("""
  .....Wx....
  ....hW.....
  ...hhWh....
  ..hhhWhh...
  .hhhhWhhh..
  .....W.....
  WwwwwwwwwwW
  .WWWWWWWWW.
  fafffaffffa
  """)

pub const whale = from_the_side("""
  ..f.f.......
  ...f........
  ...f......oo
  .ooooo...oo.
  oSSSSSo..oS.
  oShSSSSooSo.
  fafffaffffaf
  """)

pub const buoy = from_the_side("""
  ..yy..
  ..xx..
  ..hh..
  .xxxx.
  fxxxxf
  .affa.
  """)

pub const peak = from_the_side("""
  .....hS.....
  ....hhtS....
  ...hhhttS...
  ...thtsSS...
  ..tttsSSSS..
  ..ttssSStSS.
  .tttsSSttSS.
  .ttssSttsSSS
  ttssSStssSSS
  """)

pub const cave = from_the_side("""
  ..tttt..
  .tsSSsS.
  tsSooSsS
  tSooooSS
  sSooooSS
  """)

pub const flowers = from_above("""
  ..e.......
  .eye...h..
  ..e...hyh.
  .......h..
  ..........
  .h........
  hyh...e...
  .h...eye..
  ......e...
  """)

pub const boulders = from_above("""
  .SSS.....
  SttsS....
  StssS....
  gSSSg....
  .ggg..SS.
  .....StsS
  .....gSSg
  """)

pub const log = from_above("""
  ......l...
  .WWWWWWWW.
  WwwWwwwWdW
  WwwwwWwWdW
  gWWWWWWWWg
  """)

pub const bush = from_above("""
  ..gggg..
  .gLLLLg.
  gLllllLg
  gLliilLg
  gLliilLg
  gLllllLg
  .gLLLLg.
  ..gggg..
  """)

pub const pond = from_above("""
  ...gggg...
  .ggaaaagg.
  gaabbbbaag
  gabbbiibag
  gabbbiebag
  gaabbbbaag
  .ggaabaag.
  ...gaagg..
  ....gg....
  """)

pub const rowboat = from_above("""
  ..WWWWWWW.
  .WwwdwwdWf
  WwwwdwwdWa
  .WwwdwwdWf
  ..WWWWWWW.
  """)

pub const reef = from_above("""
  .fff......
  fStSf.....
  fSsSf.....
  afffa.ff..
  .aaa.fStf.
  .....fSSf.
  .....affa.
  """)

pub const sandbar = from_above("""
  ...aaaaa...
  .aafffffaa.
  affnnnnnffa
  afnnnnxnnfa
  affnnnnnffa
  .aaffffffa.
  ...aaaaaa..
  """)

pub const bridge = from_above("""
  WWWWWWWWWWWW
  wdwdwddwdwdw
  wdwdwddwdwdw
  wdwdwddwdwdw
  wdwdwddwdwdw
  WWWWWWWWWWWW
  """)

pub const pier = from_above("""
  .wwww.
  .dddd.
  .wwww.
  WddddW
  .wwww.
  .dddd.
  .wwww.
  WddddW
  .wwww.
  .dddd.
  .wwww.
  WWWWWW
  """)

pub const fountain = from_above("""
  ..SSSS..
  .SttttS.
  StabbatS
  StbffbtS
  StbffbtS
  StabbatS
  .SttttS.
  ..SSSS..
  """)
