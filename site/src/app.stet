// The page: the stages along the top, the bench, and a panel beside it.
import browser
import widgets/dialog
import ./page/clicks
import ./page/frames
import ./page/hand
import ./page/keeper
import ./page/panel { Panel }
import ./page/session
import ./workshop { Stage, can_go }
import ./world/asking { loss_from }
import ./world/orders { can_browse }

// No order that would throw away the person's work is sent unless they've agreed to it.
claim before session.send(wish) {
  loss_from(order: wish) returned none or dialog.confirm returned true
}

view Page() {
  is_work_waiting = session.has_gpu != true and keeper.has_work

  <main
    class="studio dark"
    on.mount={clicks.drop_repeats()}
    on.pointerdown={clicks.hear_press(event)}
    on.pointerup={clicks.hear_release(event)}
    on.keydown.escape={session.go_back()}
  >
    <header>
      <h1>"Biting a Copper Plate"</h1>
      <Stages/>
      <div class="row">
        <button class="ghost" on.click={session.order(:new_plate)}>"New plate"</button>
        <button class="ghost" on.click={session.order(:sketch)}>"Sketch one for me"</button>
        <button
          id="prints"
          class="ghost"
          disabled={not can_browse(session.status.stage, session.status.print_count)}
          on.click={session.order(:browse(0))}
        >
          "Prints"
        </button>
        if session.status.is_demonstrating {
          <button on.click={session.order(:take_over)}>"Take over"</button>
        } else {
          <button on.click={session.order(:demonstrate)}>"Watch"</button>
        }
      </div>
    </header>
    <div class="bench">
      <canvas
        id="bench"
        role="application"
        tabindex="0"
        aria-describedby="keys"
        aria-label="A copper plate on an etcher's bench. Drag across it to use the chosen tool."
        on.mount={frames.show_bench_on(element)}
        on.pointerdown={if not clicks.is_repeat(event) { hand.press(event) }}
        on.pointermove={hand.point(event)}
        on.pointerup={hand.release(event)}
        on.pointercancel={hand.release(event)}
        on.pointerleave={session.order(:look_away)}
        on.contextmenu={hand.open_menu(event)}
        on.keydown={hand.press_key(event)}
        on.keyup={hand.release_key(event.key)}
        on.blur={hand.release_keys()}
      ></canvas>
      <p id="keys" class="caption keys">
        "The arrow keys move the tool, finely with Shift. Hold Space to use it."
      </p>
      if is_work_waiting or frames.is_brought_back {
        <p class="caption notice" role="status">
          if is_work_waiting {
            "The browser has taken its GPU away. Your work is waiting."
          } else {
            "Your work was brought back."
          }
        </p>
      }
      if session.has_gpu == false and not is_work_waiting {
        <p class="caption" role="alert">"This page needs WebGPU."</p>
      } else if session.status.is_demonstrating and not session.status.is_browsing {
        <p class="caption" role="status">
          "{session.status.caption} " <small>"Touch the plate to take over."</small>
        </p>
      }
    </div>
    <Panel/>
    <dialog.ConfirmDialog/>
  </main>
}

view Stages() {
  <nav class="segmented" aria-label="Stages">
    for stage in Stage.all {
      <button
        aria-pressed={stage == session.status.stage}
        disabled={stage != session.status.stage and not can_go(session.status.stage, stage)}
        on.click={session.order(:enter(stage))}
      >
        {stage.label}
      </button>
    }
  </nav>
}
