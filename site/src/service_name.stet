import ./services { Service }

// A service has the same color everywhere, which its class sets in style.css.
pub view ServiceName(service: Service) {
  <span class="service-name service-{service.name}">{service.label}</span>
}
