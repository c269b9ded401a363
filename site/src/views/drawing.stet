// The deck as seen from above.
import extra/zoomable { Zoom, Zoomable }
import /site/src/job
import /site/src/keys
import /site/src/pressing
import /site/src/rules/cuts { Cut, wood_name }
import /site/src/rules/deck { Span }
import /site/src/rules/joints { Flag }
import /site/src/rules/lengths { in_feet }
import /site/src/rules/lumber { Origin, WoodId }
import /site/src/selection
import /site/src/words
import ./scale { Area, Scale, drawing_width, footer }

live layout = Scale(job.deck)

pub view Drawing() {
  var zoom = Zoom()

  task show_all_on_paper {
    loop {
      await Window.wait_for(["beforeprint"])
      @zoom = Zoom()
    }
  }

  task follow_the_selection {
    restart on selection.stretch?.span

    span = selection.stretch?.span else return
    @zoom = @layout.panned_to(span, @zoom)
  }

  <Zoomable id="drawing" class="frame" label="Drawing of the deck" zoom={edit @zoom}>
    <svg
      class="deck"
      viewBox="0 0 {drawing_width} {@layout.height()}"
      font-size={@layout.font_size()}
    >
      <Patterns/>
      <Frame/>
      <text class="caption" x={drawing_width / 2.0} y={@layout.height() - footer / 2.0}>
        {words.caption(job.deck)}
      </text>
      for gap in job.gaps key gap { <Gap span={gap}/> }
      for account in job.accounts key account.id {
        for part in account.parts key part.wood {
          for cut in part.cuts key cut.span {
            <LaidPiece origin={account.board.origin} wood={part.wood} cut={cut}/>
          }
        }
      }
      <Selection/>
      for flag in job.flags key flag { <FlagMark flag={flag}/> }
    </svg>
  </Zoomable>
}

view Block(area: Area, ...rect) {
  <rect x={area.x} y={area.y} width={area.width} height={area.height} .../>
}

view Patterns() {
  <defs>
    <pattern id="grain" width="240" height="31" patternUnits="userSpaceOnUse">
      <path d="M0 3q60-3 120 0t120 0M0 9q40 3 110 0t130 0M20 15q70-3 170 0M0 21q80 3 140 0t100 0M90 27q60-2 140 0"/>
    </pattern>
    <pattern
      id="hatching"
      width="7"
      height="7"
      patternUnits="userSpaceOnUse"
      patternTransform="rotate(45)"
    >
      <line x1="3.5" x2="3.5" y2="7"/>
    </pattern>
  </defs>
}

view Frame() {
  <g aria-hidden="true">
    for joist in 0..=job.deck.last_joist() {
      area = @layout.joist(joist)
      <Block class="joist" area={area}/>
      <text class="ruler" x={@layout.number_x(joist)} y={area.y - 12.0}>"{joist + 1}"</text>
    }
    for row in 0..job.deck.row_count() {
      area = @layout.row(row)
      <text class="ruler" x={area.x - 15.0} y={area.middle_y()}>"{row + 1}"</text>
    }
  </g>
}

// The Tab key stops at just one stretch, and the arrows go to the others.
view Selectable(span: Span, kind: Str, children: view()) {
  tab_stop = selection.stretch.map(it => (it.span.row, it.span.from)) else (0, 0)

  <g
    id="stretch-{span.row}-{span.from}"
    class="stretch"
    role="button"
    aria-label="{kind}: {words.place(span)}"
    tabindex={if tab_stop == (span.row, span.from) { 0 } else { -1 }}
    data-part-of-plan=""
    on.click={if pressing.is_still_there(:stretch(span)) { selection.select(span) }}
    on.focus={if not pressing.is_waiting { selection.select_if_none(span) }}
    on.keydown={
      selection.select_if_none(span)
      keys.press(event, keys.on_drawing)
    }
  >
    <Block area={@layout.room_for(span)} fill="transparent"/>
    children()
  </g>
}

view Gap(span: Span) {
  <Selectable span={span} kind="Gap">
    <Block class="gap" class.stub={not job.deck.allows(span)} area={@layout.span(span)}/>
  </Selectable>
}

// The outline of the selected stretch, and the piece that the wood under the pointer would give.
view Selection() {
  if selection.preview is some(outcome) {
    area = @layout.span(outcome.span)
    <g class="preview" class.flagged={outcome.is_flagged}>
      <Block area={area}/>
      <text x={area.middle_x()} y={area.middle_y()}>
        {in_feet(outcome.length)}
        if outcome.is_flagged { ", joint too close" }
      </text>
    </g>
  }
  if selection.stretch is some(stretch) {
    <Block
      class="outline"
      class.bare={stretch.wood is none}
      area={@layout.span(stretch.span)}
      rx="2"
    />
  }
}

view LaidPiece(origin: Origin, wood: WoodId, cut: Cut) {
  area = @layout.span(cut.span)
  font_size = @layout.font_size()
  is_label_below = area.height < font_size * 0.9
  label_y = if is_label_below { area.y + area.height + font_size * 0.7 } else { area.middle_y() }

  (number, room_needed) = if cut.is_ticked {
    ("✓ #{cut.number}", 9.5)
  } else {
    ("#{cut.number}", 8.5)
  }

  details = if area.width > font_size * room_needed {
    " {wood_name(wood)} · {in_feet(cut.length)}"
  } else {
    ""
  }

  label_width = F64(number.char_count() + details.char_count() + 1) * font_size * 0.5

  <Selectable span={cut.span} kind={if cut.is_ticked { "Cut piece" } else { "Piece" }}>
    <g
      class="piece {origin.name} shade-{wood.board % 5}"
      class.same-board={selection.stretch?.wood?.board == wood.board}
    >
      <Block class="face" area={area} rx="1.5"/>
      <Block area={area} fill={if cut.is_ticked { "url(#hatching)" } else { "url(#grain)" }}/>
      if cut.is_ticked {
        <Block class="plate" area={area.around_middle(label_width)}/>
      }
      <text class.below={is_label_below} x={area.middle_x()} y={label_y}>
        <tspan class="cut-number">{number}</tspan>
        {details}
      </text>
    </g>
  </Selectable>
}

// A ring round the two joints.
view FlagMark(flag: Flag) {
  (upper, lower) = (@layout.row(flag.row), @layout.row(flag.row + 1))
  left = @layout.cut_x(min(flag.joist, flag.next_joist))
  right = @layout.cut_x(max(flag.joist, flag.next_joist))
  room = @layout.font_size() * 0.8
  ring = Area {
    x: left - room,
    y: upper.y - room / 3.0,
    width: right - left + 2.0 * room,
    height: lower.y + lower.height - upper.y + room / 1.5,
  }

  <Block class="flag" area={ring} rx={room}/>
}
