// The notebook's list of discoveries.
import icons { Icon }
import ../rules/discoveries { Discovery }
import ../state/trophies

pub view Finds() {
  <ul class="finds">
    for discovery in Discovery.all {
      is_found = trophies.discovered.has(discovery)
      <li class.found={is_found}>
        <span class="seal" role="img" aria-label={if is_found { "Found" } else { "Not found yet" }}>
          <Icon name={if is_found { icons.check } else { icons.search }}/>
        </span>
        <div>
          <h3>{discovery.title}</h3>
          <p>{discovery.goal}</p>
          if is_found { <p class="lesson">{discovery.lesson}</p> }
        </div>
      </li>
    }
  </ul>
}
