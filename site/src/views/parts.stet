// Small pieces that several views share.
import icons { Icon }
import ../rules/gear { Kind }

pub table icon_of(kind: Kind) -> icons.Drawing {
  :disc_player => icons.disc
  :console     => icons.gamepad_2
  :streamer    => icons.cast
  :tuner       => icons.satellite_dish
  :computer    => icons.laptop
  :turntable   => icons.disc_3
  :television  => icons.tv
  :projector   => icons.projector
  :receiver    => icons.radio_receiver
  :soundbar    => icons.speaker
  :box         => icons.split
}

pub view Section(title: Str, hint: Str, children: view(), tools: view() = view() {}, ...section) {
  <section aria-label={title} ...>
    <header>
      <hgroup><h2>{title}</h2><p class="muted screen-only">{hint}</p></hgroup>
      <div class="screen-only">tools()</div>
    </header>
    children()
  </section>
}

pub view IconButton(icon: icons.Drawing, label: Str, ...button) {
  <button
    type="button"
    class="ghost icon small screen-only"
    aria-label={label}
    data-tip={label}
    ...
  >
    <Icon name={icon}/>
  </button>
}
