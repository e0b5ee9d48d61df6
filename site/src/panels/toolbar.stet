// The tools, and a line on how to use the chosen one.
import icons { Icon }
import ../game
import ../hand
import ../tools { Tool }

pub view Toolbar() {
  <section class="tools" aria-label="Tools">
    <div class="tool-list">
      for tool in Tool.all { <ToolButton tool={tool}/> }
    </div>
    <p class="hint">
      {hand.tool.hint()}
      if hand.tool.paints() {
        <span class="muted">
          " Drag to do many. To move, scroll, use two fingers or click near the rim."
        </span>
      }
    </p>
  </section>
}

view ToolButton(tool: Tool) {
  <button
    class="tool tool-{tool.name}"
    aria-label={tool.label}
    aria-pressed={hand.tool == tool}
    aria-keyshortcuts={tool.shortcut}
    on.click={hand.choose(tool)}
  >
    <span class="swatch"><ToolIcon tool={tool}/></span>
    <span class="name">{tool.label}</span>
    if tool.piece is some(piece) {
      <span class="cost" class.too-dear={piece.cost > game.rice}>"{piece.cost}"</span>
    }
    <kbd>{tool.shortcut}</kbd>
  </button>
}

view ToolIcon(tool: Tool) {
  match tool {
    :look => <Icon name={icons.hand}/>
    :paddy => <Icon name={icons.sprout}/>
    :canal => <Icon name={icons.droplets}/>
    :lane => <Icon name={icons.footprints}/>
    :hamlet => <Icon name={icons.house}/>
    :granary => <Icon name={icons.warehouse}/>
    :hedge => <Icon name={icons.shrub}/>
    :clear => <Icon name={icons.shovel}/>
    :measure => <Icon name={icons.ruler}/>
  }
}
