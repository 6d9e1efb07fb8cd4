// A small picture of each thing in the catalog, on a 48 by 48 grid whose floor is at 44.
import ./catalog { Kind }
import ./item { Article }

table Paint | color: Literal {
  oak       | "#dba969"
  walnut    | "#a9714b"
  teal      | "#5aa9a2"
  coral     | "#e9825f"
  gold      | "#f2c95c"
  blue      | "#7fa8d6"
  leaf      | "#7db56b"
  cream     | "#fdf6e7"
  steel     | "#cbd5da"
  slate     | "#66737f"
}

// A path to fill, a second to fill in front of it, and the lines that go over both.
type Drawing {
  back: Literal,
  back_paint: Paint,
  front: Literal,
  front_paint: Paint,
  lines: Literal,
}

fn draw(
  back_paint: Paint,
  back: Literal,
  front_paint: Paint,
  front: Literal,
  lines: Literal,
) -> Drawing {
  Drawing { back, back_paint, front, front_paint, lines }
}

pub view Picture(article: Article) {
  drawing = if article is :stock(kind) { drawing_of(kind) } else { crate() }

  <svg class="picture" viewBox="0 0 48 46" aria-hidden="true">
    <path d={drawing.back} fill={drawing.back_paint.color}/>
    <path d={drawing.front} fill={drawing.front_paint.color}/>
    <path d={drawing.lines} fill="none"/>
  </svg>
}

fn crate() -> Drawing {
  draw(:oak, "M8 12h32v32H8z", :gold, "M13 17h22v22H13z", "M13 17l22 22M35 17L13 39")
}

fn drawing_of(kind: Kind) -> Drawing {
  match kind {
    :sofa => draw(
      :teal,
      "M6 32V21q0-4 4-4h28q4 0 4 4v11z",
      :teal,
      "M2 40V28q3-4 7 0v3h30v-3q4-4 7 0v12z",
      "M19 17v18M29 17v18M9 31v4h30v-4M6 40v4M42 40v4",
    )
    :loveseat => draw(
      :coral,
      "M10 32V21q0-4 4-4h20q4 0 4 4v11z",
      :coral,
      "M6 40V28q3-4 7 0v3h22v-3q4-4 7 0v12z",
      "M24 17v18M13 31v4h22v-4M10 40v4M38 40v4",
    )
    :sleeper_sofa => draw(
      :blue,
      "M3 40V24h4v-5q0-4 4-4h26q4 0 4 4v5h4v16z",
      :cream,
      "M11 28h26l4 8v4H7v-4z",
      "M24 15v13M7 36h34M10 40v4M38 40v4",
    )
    :armchair => draw(
      :gold,
      "M14 32V16q0-5 5-5h10q5 0 5 5v16z",
      :gold,
      "M9 39V26q4-4 8 0v4h14v-4q4-4 8 0v13z",
      "M17 30v4h14v-4M14 39l-1 5M34 39l1 5M21 19h.1M27 19h.1",
    )
    :coffee_table =>
      draw(:oak, "M4 29h40v4H4z", :coral, "M15 25h13v4H15z", "M10 33L8 44M38 33l2 11M9 39h30")
    :side_table => draw(
      :oak,
      "M12 25h24v4H12z",
      :blue,
      "M21 25q-4-6 1-9v-3h4v3q5 3 1 9z",
      "M17 29l-3 15M31 29l3 15",
    )
    :television => draw(
      :walnut,
      "M4 32h40v9H4z",
      :slate,
      "M8 8h32v20H8z",
      "M24 28v4M17 32v9M31 32v9M8 41v3M40 41v3",
    )
    :bookcase => draw(
      :oak,
      "M10 3h28v41H10z",
      :coral,
      "M14 7h12v9H14zM22 20h12v9H22zM14 33h16v8H14z",
      "M10 16h28M10 29h28M10 41h28M18 7v9M22 7v9M26 20v9M30 20v9M19 33v8M25 33v8",
    )
    :floor_lamp => draw(:gold, "M19 4h10l5 13H14z", :slate, "M17 44q7-6 14 0z", "M24 17v24M29 17v5")
    :rug => draw(
      :coral,
      "M10 30h28l8 13H2z",
      :cream,
      "M24 33l11 3.5L24 40l-11-3.5z",
      "M8 43v2M16 43v2M24 43v2M32 43v2M40 43v2",
    )
    :plant => draw(
      :leaf,
      "M24 30Q9 28 9 14q13 2 15 16Q15 14 24 4q9 10 0 26 2-14 15-16 0 14-15 16z",
      :coral,
      "M15 30h18l-3 14H18z",
      "M16 34h16",
    )
    :upright_piano => draw(
      :walnut,
      "M6 10h36v31H6z",
      :cream,
      "M4 25h40v6H4z",
      "M4 10h40M10 25v3M15 25v3M23 25v3M28 25v3M33 25v3M39 25v3M8 41v3M40 41v3M17 16h14v5H17z",
    )
    :grand_piano => draw(
      :slate,
      "M8 23h36v9H8zM14 23L41 7l1 3-22 13z",
      :cream,
      "M3 27h11v5H3z",
      "M36 14v9M11 32v12M40 32v12M22 32v9h-3",
    )
    :dining_table => draw(
      :oak,
      "M2 22h44v4H2zM6 26h4v18H6zM38 26h4v18h-4z",
      :cream,
      "M16 22h16v8l-8 4-8-4z",
      "M19 17q5 8 10 0z",
    )
    :chair => draw(
      :oak,
      "M16 8h16v7H16z",
      :oak,
      "M14 28h20v4H14z",
      "M17 15v13M24 15v13M31 15v13M16 32v12M32 32v12M16 38h16",
    )
    :stool => draw(
      :oak,
      "M16 21h16v3H16z",
      :coral,
      "M15 21q0-5 5-5h8q5 0 5 5z",
      "M19 24l-4 20M29 24l4 20M17 36h14",
    )
    :china_cabinet => draw(
      :walnut,
      "M9 4h30v40H9z",
      :cream,
      "M13 8h22v19H13z",
      "M7 4h34M24 8v36M13 18h22M9 30h30M21 36v2M27 36v2M16 15h5M27 15h5M16 24h5M27 24h5",
    )
    :sideboard => draw(
      :walnut,
      "M3 22h42v17H3z",
      :oak,
      "M17 22h14v17H17z",
      "M17 30h14M23 26h2M23 35h2M13 29v3M35 29v3M8 39l-1 5M40 39l1 5",
    )
    :refrigerator =>
      draw(:steel, "M12 17h24v27H12z", :steel, "M12 17V6q0-3 3-3h18q3 0 3 3v11z", "M16 9v5M16 21v9")
    :stove => draw(
      :steel,
      "M10 14h28v30H10z",
      :slate,
      "M15 29h18v10H15z",
      "M10 23h28M15 19h.1M21 19h.1M27 19h.1M33 19h.1M14 11h7M27 11h7M17 26h14",
    )
    :microwave =>
      draw(:steel, "M8 24h32v19H8z", :slate, "M12 28h18v11H12z", "M35 29h.1M35 33h.1M34 38h2")
    :washer => draw(
      :cream,
      "M10 12h28v32H10z",
      :blue,
      "M15 31a9 9 0 1 0 18 0 9 9 0 1 0-18 0",
      "M10 19h28M14 16h6M33 16h.1M16 32q4-3 8 0t8 0",
    )
    :dryer => draw(
      :cream,
      "M10 12h28v32H10z",
      :gold,
      "M15 31a9 9 0 1 0 18 0 9 9 0 1 0-18 0",
      "M10 19h28M28 16h6M15 16h.1M22 27q-2 2 0 4t0 4M26 27q-2 2 0 4t0 4",
    )
    :freezer =>
      draw(:cream, "M5 25h38v19H5z", :blue, "M4 20h40v5H4z", "M24 30v10M20 32l8 6M28 32l-8 6")
    :king_bed => draw(
      :walnut,
      "M3 44V15q21-8 42 0v29h-3v-4H6v4z",
      :cream,
      "M7 19h15v7H7zM26 19h15v7H26zM5 26h38l3 5v9H2v-9z",
      "M2 31h44",
    )
    :queen_bed => draw(
      :oak,
      "M7 44V14h34v30h-3v-4H10v4z",
      :blue,
      "M11 20h11v6H11zM26 20h11v6H26zM9 26h30l4 5v9H5v-9z",
      "M5 31h38",
    )
    :twin_bed => draw(
      :oak,
      "M13 44V19q11-10 22 0v25h-3v-4H16v4z",
      :teal,
      "M18 21h12v6H18zM15 27h18l4 5v8H11v-8z",
      "M11 32h26",
    )
    :bunk_bed => draw(
      :coral,
      "M5 11h38v6H5z",
      :blue,
      "M5 33h38v6H5z",
      "M5 4v40M43 4v40M28 11v33M36 11v33M28 22h8M28 28h8M8 11V8h9v3M8 33v-3h9v3",
    )
    :crib => draw(
      :gold,
      "M8 33h32v5H8z",
      :cream,
      "M8 18h32v3H8z",
      "M8 14v30M40 14v30M14 21v12M21 21v12M27 21v12M34 21v12",
    )
    :dresser => draw(
      :oak,
      "M7 17h34v24H7z",
      :walnut,
      "M5 14h38v3H5z",
      "M7 25h34M7 33h34M21 21h6M21 29h6M21 37h6M10 41v3M38 41v3",
    )
    :nightstand => draw(
      :oak,
      "M14 27h20v14H14z",
      :gold,
      "M21 13h6l3 8H18z",
      "M24 21v6M14 34h20M23 31h2M17 41v3M31 41v3",
    )
    :armoire => draw(
      :walnut,
      "M9 7q15-8 30 0v34H9z",
      :oak,
      "M13 10h22v23H13z",
      "M24 10v23M21 20v4M27 20v4M21 37h6M12 41v3M36 41v3",
    )
    :desk => draw(
      :oak,
      "M29 25h14v19H29z",
      :walnut,
      "M3 21h42v4H3z",
      "M7 25v19M29 34h14M34 30h4M34 39h4M12 21l-2-7 6-4 3 4",
    )
    :office_chair => draw(
      :slate,
      "M16 24V11q0-4 4-4h8q4 0 4 4v13z",
      :teal,
      "M13 28h22v5H13z",
      "M24 24v4M24 33v10M15 44l9-5 9 5M13 28v-7M35 28v-7",
    )
    :file_cabinet => draw(
      :steel,
      "M14 8h20v36H14z",
      :cream,
      "M21 12h6v3h-6zM21 24h6v3h-6zM21 36h6v3h-6z",
      "M14 20h20M14 32h20",
    )
    :workbench => draw(
      :steel,
      "M7 7h34v18H7z",
      :oak,
      "M3 25h42v5H3z",
      "M8 30v14M40 30v14M8 39h32M15 12v9M12 12h6M24 12v7M32 12v9",
    )
    :shelving => draw(
      :oak,
      "M11 7h12v9H11zM24 32h13v9H24z",
      :blue,
      "M26 10h10v6H26zM13 20h16v9H13z",
      "M8 4v40M40 4v40M8 16h32M8 29h32M8 41h32",
    )
    :bicycle => draw(
      :cream,
      "M2 35a9 9 0 1 0 18 0 9 9 0 1 0-18 0M28 35a9 9 0 1 0 18 0 9 9 0 1 0-18 0",
      :coral,
      "M14 18h8l-1 3h-6z",
      "M11 35l7-11h15L23 35zM23 35l-6-14M37 35l-6-18h5",
    )
    :mower => draw(
      :leaf,
      "M15 39v-7h7v-6h12v6h5q5 1 5 7z",
      :slate,
      "M14 40a4 4 0 1 0 8 0 4 4 0 1 0-8 0M35 40a4 4 0 1 0 8 0 4 4 0 1 0-8 0",
      "M18 32L8 13H3",
    )
    :grill => draw(
      :slate,
      "M11 22h26a13 11 0 0 1-26 0",
      :coral,
      "M11 20h26a13 11 0 0 0-26 0",
      "M21 9V6h6v3M19 32l-5 12M29 32l5 12M16 39h16",
    )
    :patio_table => draw(
      :coral,
      "M4 15Q24-5 44 15z",
      :cream,
      "M11 30h26v3H11zM17 15q2-7 7-10 5 3 7 10z",
      "M24 15v15M17 33l-3 11M31 33l3 11",
    )
    :treadmill =>
      draw(:slate, "M3 39l40-3v7H3z", :teal, "M31 11l11-3 1 6-10 3z", "M37 16l4 20M38 22H25")
    :pool_table => draw(
      :walnut,
      "M3 29h42v6h-4l-1 9h-4l-1-9H13l-1 9H8l-1-9H3z",
      :leaf,
      "M9 20h30l6 9H3z",
      "M17 25h.1M21 24h.1M21 27h.1M29 25l13-14",
    )
    :safe => draw(
      :slate,
      "M11 11h26v31H11z",
      :steel,
      "M19 25a6 6 0 1 0 12 0 6 6 0 1 0-12 0",
      "M25 19v12M19 25h12M14 16v4M14 33v4M15 42v2M33 42v2",
    )
    :books => draw(
      :teal,
      "M7 19h7v22H7zM20 22h6v19h-6z",
      :coral,
      "M14 15h6v26h-6zM27 22l6-2 8 19-6 2z",
      "M3 41h42v3H3zM7 24h7M14 21h6M20 35h6",
    )
    :closet => draw(
      :blue,
      "M14 13l10 4v9h-3v10H7V26H4v-9z",
      :coral,
      "M29 15l5-2 5 2-1 9 6 19H24l6-19z",
      "M2 6h44M14 6v30M34 6v7M30 24h8",
    )
    :linens => draw(
      :blue,
      "M11 36h27v8H11q-6-4 0-8zM14 20h21v8H14q-6-4 0-8z",
      :cream,
      "M11 28h25q6 4 0 8H11z",
      "M18 24h17M11 32h20M16 40h22",
    )
    :shoes => draw(
      :coral,
      "M6 39V23q7 5 13-1l9 9q14 1 15 8z",
      :cream,
      "M5 39h39v5H5z",
      "M21 25l-3 3M25 29l-3 3",
    )
    :dishes => draw(
      :cream,
      "M4 29a15 15 0 1 0 30 0 15 15 0 1 0-30 0",
      :blue,
      "M27 31h13v9q0 4-4 4h-5q-4 0-4-4z",
      "M26 26a8 8 0 1 0-3 10M40 33q8 3 0 7",
    )
    :pots => draw(
      :coral,
      "M10 26h28v14q0 4-4 4H14q-4 0-4-4z",
      :steel,
      "M9 26q15-11 30 0z",
      "M21 20v-3h6v3M10 31H5M38 31h5",
    )
    :pantry => draw(
      :gold,
      "M7 14h18v30H7z",
      :coral,
      "M28 28h14v16H28zM30 24h10v4H30z",
      "M11 20h10M11 31h10q-5 9-10 0M28 33h14M28 39h14",
    )
    :toiletries => draw(
      :teal,
      "M10 44V26q0-4 5-4h4q5 0 5 4v18z",
      :cream,
      "M28 31h12l-1 13H29z",
      "M17 22v-7h-6M14 32h6M33 31l3-16h3l-1 5h-3",
    )
    :toys => draw(
      :gold,
      "M4 31h13v13H4zM9 18h13v13H9z",
      :coral,
      "M23 33a11 11 0 1 0 22 0 11 11 0 1 0-22 0",
      "M23 33q11 6 22 0M34 22q-6 11 0 22M13 28l2-7 3 7M8 35h5v5H8z",
    )
    :pictures =>
      draw(:gold, "M8 8h32v35H8z", :blue, "M13 13h22v25H13z", "M13 34l7-9 5 6 4-4 6 7M29 19h.1")
    :computer =>
      draw(:steel, "M6 12h36v24H6zM19 36h10l2 8H17z", :blue, "M9 15h30v16H9z", "M14 44h20")
    :tools =>
      draw(:coral, "M6 29h36v15H6z", :coral, "M6 29l4-7h28l4 7z", "M18 22v-5h12v5M14 27v6M34 27v6")
    :odds_and_ends => draw(
      :teal,
      "M14 26l-3-13 7-2 4 15zM25 26q-3-11 5-11t5 11z",
      :oak,
      "M10 25h28l6 7h-6v12H10V32H4z",
      "M20 32h8",
    )
  }
}
