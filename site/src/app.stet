import ./art/chimera { Chimera }
import ./art/face { Look }
import ./rules/heads { PerHead }

view Page() {
  <main class="light">
    <h1>"Three Heads, One Stomach"</h1>
    <svg viewBox="-300 -380 1300 420" role="img" aria-label="A chimera">
      <Chimera
        looks={PerHead {
          lion: Look {},
          goat: Look { expression: :eager, gaze: -1 },
          snake: Look { expression: :scared },
        }}
        growth={0.0}
        wingspan={0.2}
      >
        <g/>
      </Chimera>
      <g transform="translate(620 0)">
        <Chimera
          looks={PerHead {
            lion: Look { expression: :sulky },
            goat: Look { expression: :asleep },
            snake: Look { expression: :happy },
          }}
          growth={1.0}
          wingspan={1.0}
        >
          <g/>
        </Chimera>
      </g>
    </svg>
  </main>
}
