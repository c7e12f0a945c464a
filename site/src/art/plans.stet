// The plans of the starter scenes. A cell is three characters each way, and shares the outer ones
// with its neighbors.
// - A corner is grass (.), water (~), deep water (=), woods (*), rock (^) or crops (#).
// - The middle of a side may have a road (+) or a river (%).
// - The center may have a hole (?), or the letter of a landmark in starters.stet.

pub const harbor = """
  |* * * . . ^ ^ ^ ^ . . ~ ~ = = = =|
  |       N   K K K               W |
  |* * * . . ^ ^ ^ ^ . . ~ ~ ~ ~ = =|
  |       O     %       ? ? E       |
  |* * . . . . .%. . . . ~ ~ ~ ~ ~ ~|
  |   ? N   T   %%?   L   V         |
  |* . . . .+. . .%. . . ~ ~ . . . ~|
  |     I C + C   % O         C H   |
  |. . .+. .+. . .%. . ~ ~ . . . . ~|
  |+++?+++++F+++++B+++P     A     ? |
  |. . . . .+. . .%. . ~ ~ . . . . ~|
  |       S +++   ? ? ?     O   O ? |
  |# # # . . .+. .%. . ~ ~ . . . . ~|
  | X     M R + S %           O N   |
  |# # # . . .+. .%. ~ ~ ~ ~ . . . ~|
  |     ?     P   %                 |
  |. . . . ~ ~ ~ ~ ~ ~ ~ ~ ~ ~ ~ ~ ~|
  |             V               E   |
  |~ ~ ~ ~ ~ ~ ~ ~ ~ ~ = = = ~ ~ ~ ~|
  """

pub const winter_pass = """
  |^ ^ ^ ^ ^ ^ . . .%. ^ ^ ^ ^ ^ ^ ^|
  | K   K   K   N   %       K   K   |
  |^ ^ ^ ^ ^ ^ . . .%. . ^ ^ ^ ^ ^ ^|
  |   K       ?   %%% N   ?   K   K |
  |^ ^ ^ ^ . . . .%. . . . . ^ ^ ^ ^|
  |     G   C I   % N   T C         |
  |. . .+. . .+. .%. . .+. . . . . .|
  | N   ++++++++++?+++++++++++?+++++|
  |. . . . . . . .%. . . . . . . . .|
  |       N       ? ? N       ? ?   |
  |. . . . . . . .%. . . . * * * . .|
  |   ?   A       %                 |
  |* * . . . ~ ~ ~ ~ . . * * * * * .|
  |         ?     E       ?         |
  |* * * . . ~ ~ ~ ~ ~ . * * * * * *|
  |         ? ?                     |
  |* * * * . . ~ ~ ~ ~ . . * * * * *|
  |                     N           |
  |* * * * . . . . . . . . * * * * *|
  """

pub const blossom_farm = """
  |* * . . . . .%. . # # # # . . . *|
  |     O   O   % O     X           |
  |* . . . . . .%. . # # # # . . . .|
  |       I C   %             M     |
  |. . . .+. . .%. . # # # # . . . .|
  |+++++++++++++B++             R   |
  |. . . . . . .%.+. . . . . . . . .|
  |     ?       % ++++?+?+?+?+++++++|
  |. . # # # . .%. . . . . . . . . .|
  | O           ?   S ? ? ? ?       |
  |. . # # # . .%. . . . . . . * * .|
  |             ?%%%%%?%?%? ?       |
  |. . . . . . . . .%. . . . . * * .|
  |           O     % ? ? ? ?       |
  |~ ~ ~ . . . . . .%. . . . . . . .|
  |     ? ?         %               |
  |~ ~ ~ ~ ~ ~ ~ ~ ~ ~ ~ ~ . . . . .|
  |           V                     |
  |= = = ~ ~ ~ ~ ~ ~ ~ ~ ~ ~ ~ ~ ~ ~|
  """
