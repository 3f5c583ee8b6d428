// What a visitor sees.
import icons { Icon }
import ./sign_in { SignInForm }

pub view Welcome() {
  <main class="welcome">
    <div class="pitch">
      <Icon name={icons.timer}/>
      <h1>"Log the Match Again"</h1>
      <p>
        "Practice for the statistics desk. Log a match as you watch it, then line your log up against a senior's to tell your misses from your mix-ups."
      </p>
      <svg viewBox="0 0 400 130" aria-hidden="true">
        <path class="rails" d="M0 50H400M0 80H400"/>
        <g class="correct">
          <path d="M40 36V50L46 80V94"/>
          <Sample x={40} y={20} shirt={9}/>
          <Sample x={46} y={110} shirt={9}/>
        </g>
        <g class="missed"><path d="M125 36V50"/><Sample x={125} y={20} shirt={4}/></g>
        <g class="wrong_player">
          <path d="M205 36V50L200 80V94"/>
          <Sample x={205} y={20} shirt={7}/>
          <Sample x={200} y={110} shirt={17}/>
        </g>
        <g class="extra"><path d="M280 80V94"/><Sample x={280} y={110} shirt={2}/></g>
        <g class="correct">
          <path d="M355 36V50L359 80V94"/>
          <Sample x={355} y={20} shirt={10}/>
          <Sample x={359} y={110} shirt={10}/>
        </g>
      </svg>
    </div>
    <div class="door"><SignInForm/></div>
  </main>
}

view Sample(x: Int, y: Int, shirt: Int) {
  <rect x={x - 16} y={y - 16} width="32" height="32" rx="7"/>
  <text x={x} y={y + 5}>"{shirt}"</text>
}
