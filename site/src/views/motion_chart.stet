// Sets each motion on one side of a seam against each on the other.
import ../drawing/colors
import ../play/comparison { Bank, Comparison, Outcome }
import ../rules/motion { Direction }
import ./tile { Tile }

pub view MotionChart(compared: Comparison) {
  side = compared.seam.edge.side

  <figure class="chart">
    <table>
      <thead>
        <tr>
          <td colspan="2"></td>
          <th class="bank" colspan={compared.far.options.size}>
            <BankName bank={compared.far} side={side}/>
          </th>
        </tr>
        <tr>
          <td colspan="2"></td>
          for far in compared.far.options { <th scope="col"><Arrow direction={far}/></th> }
        </tr>
      </thead>
      <tbody>
        for row, near in compared.near.options key near {
          <tr>
            if row == 0 {
              <th class="bank" rowspan={compared.near.options.size}>
                <BankName bank={compared.near} side={side.opposite()}/>
              </th>
            }
            <th scope="row"><Arrow direction={near}/></th>
            for far in compared.far.options { <Change outcome={compared.outcome(near, far)}/> }
          </tr>
        }
      </tbody>
    </table>
    <figcaption>
      "How the gap would change: + is separating, − is closing and 0 is slipping. Any {compared.seam.kind.name} pair is lit. A dot is ruled out, since neighbors never drift alike."
    </figcaption>
  </figure>
}

view BankName(bank: Bank, side: Direction) {
  {bank.name()}
  <small>"{side.name} side"</small>
}

view Arrow(direction: Direction) {
  <svg class="arrow" viewBox="0 0 20 20" role="img" aria-label={direction.name}>
    <Tile direction={direction}/>
  </svg>
}

view Change(outcome: Outcome) {
  if outcome.kind is some(kind) {
    <td class="change" class.fits={outcome.fits} style.--tint={colors.of_seam(kind)}>
      if outcome.widening > 0 {
        "+{outcome.widening}"
      } else if outcome.widening < 0 {
        "−{-outcome.widening}"
      } else {
        "0"
      }
    </td>
  } else {
    <td class="change">"·"</td>
  }
}
