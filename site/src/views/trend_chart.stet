// The mass at each statement so far. The band between the two lines is the growth allowance.
import ../rules/design { Design }
import ../rules/figures { kg }
import ../rules/trend { height, width }

pub view TrendChart(designs: List<Design>) {
  live columns = trend.columns(designs)
  live predicted = @columns.map(column => "{column.x},{column.predicted_y}")
  live basic = @columns.map(column => "{column.x},{column.basic_y}")

  <p class="key">
    <span class="upper">"Predicted"</span>
    <span class="lower">"Basic"</span>
    <span class="goal">"Target"</span>
    <span class="band">"Growth allowance"</span>
  </p>
  <svg
    class="trend"
    viewBox="0 0 {width} {height}"
    role="img"
    aria-label="The basic and predicted mass at each issue"
  >
    <polygon class="band" points={(@predicted + @basic.reversed()).join(" ")}/>
    <polyline
      class="goal"
      points={@columns.map(column => "{column.x},{column.target_y}").join(" ")}
    />
    <polyline class="lower" points={@basic.join(" ")}/>
    <polyline class="upper" points={@predicted.join(" ")}/>
    for column in @columns {
      <g>
        <circle class="upper" cx={column.x} cy={column.predicted_y} r="4"/>
        <circle class="lower" cx={column.x} cy={column.basic_y} r="3"/>
        <text x={column.x} y={height - 3.0}>"Issue {column.number}"</text>
        <text class="upper" x={column.x} y={column.predicted_y - 10.0}>
          {kg(column.totals.predicted(), places: 1)}
        </text>
        <text class="lower" x={column.x} y={column.basic_y + 18.0}>
          {kg(column.totals.basic, places: 1)}
        </text>
      </g>
    }
  </svg>
}
