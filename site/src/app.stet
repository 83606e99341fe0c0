import widgets/tooltips
import ./views/workshop_screen { WorkshopScreen }

view Page() {
  <div class="page light">
    <WorkshopScreen/>
    <tooltips.Tooltips/>
  </div>
}
