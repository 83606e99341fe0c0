// The teeth are the dashes of a thick outline.
pub view Cog(x: Int, y: Int, radius: Int) {
  <g class="spins">
    <circle class="teeth" cx={x} cy={y} r={radius + 2} pathLength="20"/>
    <circle class="brass" cx={x} cy={y} r={radius}/>
    <path d="M{x - radius} {y}h{2 * radius}M{x} {y - radius}v{2 * radius}"/>
    <circle class="iron" cx={x} cy={y} r={radius / 3}/>
  </g>
}
